// Keeps track of whom each mention brings to one viewer's mind. That isn't always all of its
// people, since someone who's only been counted hasn't been mentioned.
import ./filled_series { FilledSeries }
import ./listing { Limit, Listing }
import ./mention { Mention }
import ./party { Party }
import ./rules
import ./wording { Phrase }

// A mention, as one viewer gets it.
pub data Telling {
  mention: read Mention,
  // The series that it's part of.
  series: read FilledSeries?,
  phrase: Phrase,
  // Whether it's an object that holds all of its subject.
  holds_subject: Bool,
  // Whether it ends in a count, or is a pronoun for a list whose count is recent.
  has_count: Bool,
  // The ids of the participants that it mentions, or none for all of them. It doesn't keep the
  // counted ones instead, since there can be very many.
  mentioned: Set<Text>?,
}

pub fn Telling.new(
  mention: Mention,
  series: read FilledSeries?,
  recent: [Telling],
  limit: Limit?,
  viewer: Str?,
) -> Telling {
  from mention, series
  claim identical(result.mention, mention) and identical(result.series, series)
  claim rules.is_right(result.phrase, mention, recent, viewer)
  claim rules.shows_subject(result.phrase, mention, viewer)
  claim rules.is_remembered(result, recent, limit, viewer)

  party = mention.party
  choice = mention.choose(recent, viewer)
  phrase = wording.phrase(mention, choice, limit, viewer)
  holds_subject = mention.holds_subject(viewer)
  if choice is :pronoun and recent.any(earlier => earlier.is_count_of(party, viewer)) {
    named = behind_pronoun(party, recent, viewer)
    return Telling { mention, series, phrase, holds_subject, has_count: true, mentioned: named }
  }

  if choice is :pronoun or not party.is_list() or (limit is none and party.crowds.is_empty()) {
    return Telling { mention, series, phrase, holds_subject, has_count: false, mentioned: none }
  }

  listing = mention.listing(limit, viewer)
  var mentioned = listing.shown_ids()
  if listing.reflexive is some(part) {
    mentioned.add_all(behind_reflexive(part, recent, limit, viewer))
  }

  Telling { mention, series, phrase, holds_subject, has_count: listing.count > 0, mentioned }
}

// This goes by what the viewer has read, since another role may have the list in another order.
fn behind_pronoun(list: Party, recent: [Telling], viewer: Str?) -> Set<Text> {
  claim every id: Text {
    result.has(id) == (list.ids.has(id) and rules.was_named_in(list, id, recent, viewer))
  }

  var ids = Set<Text>()
  for at, earlier in recent {
    invariant every id: Text {
      ids.has(id)
        == (list.ids.has(id) and any told in recent[..at] {
          rules.tells_list(told, list, viewer) and not rules.hides(told, id)
        })
    }

    if earlier.lists(list, viewer) { ids.add_all(earlier.without_hidden(list)) }
  }

  ids.retain(id => recent.any(earlier => earlier.identifies(id)))
  ids
}

// Returns which of a reflexive's people it mentions. After `{>role}`, they may have been told as
// part of a longer list, or not yet at all.
fn behind_reflexive(reflexive: Party, recent: [Telling], limit: Limit?, viewer: Str?) -> Set<Text> {
  claim reflexive.ids.has_all(result)

  var ids = Set<Text>(), is_told = false
  for earlier in recent {
    party = earlier.mention.party
    if (party.holds(reflexive) and reflexive.is_told_as_in(party, viewer))
        or earlier.lists(reflexive, viewer) {
      ids.add_all(earlier.without_hidden(reflexive))
      is_told = true
    }
  }

  if is_told and reflexive.is_list() { return ids }
  Listing(reflexive, none, limit, viewer).shown_ids()
}

fn Telling.without_hidden(self, party: Party) -> Set<Text> {
  claim every id: Text {
    result.has(id) == (party.ids.has(id) and not rules.hides(self, id))
  }

  var ids = Set<Text>()
  for id in party.ids {
    if not @hides(id) { ids.add(id) }
  }

  ids
}

// Whether this participant is one of its people, but has only been counted.
pub fn Telling.hides(self, id: Str) -> Bool {
  @mentioned is some(ids) and not ids.has(id) and @mention.party.ids.has(id)
}

// A reflexive isn't enough, since it can come before the name: "After adding herself, Dana left".
pub fn Telling.identifies(self, id: Str) -> Bool {
  not @hides(id)
    and @mention.party.ids.has(id)
    and not (@holds_subject and @mention.subject is some(subject) and subject.ids.has(id))
}

// From here on, that series' people have been mentioned together.
pub fn Telling.ended_series(self) -> read FilledSeries? {
  if @mention.place.is_last { @series } else { none }
}

pub fn Telling.ends_list(self, list: Party, viewer: Str?) -> Bool {
  @ended_series() is some(series) and series.is_same(list, viewer)
}

fn Telling.lists(self, list: Party, viewer: Str?) -> Bool {
  claim result == rules.tells_list(self, list, viewer)

  @mention.party.is_same(list, viewer) or @ends_list(list, viewer)
}

pub fn Telling.is_count_of(self, list: Party, viewer: Str?) -> Bool {
  claim result == (@has_count and rules.are_same(@mention.party, list, viewer))

  @has_count and @mention.party.is_same(list, viewer)
}
