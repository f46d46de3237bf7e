// Decides whether a mention is a name, a pronoun or a reflexive.
import ./grammar { Form }
import ./listing { Limit, Listing }
import ./party { Party }
import ./pronouns { plural_they }
import ./rules
import ./series { Place }
import ./telling { Telling }
import ./template { Slot }

// A template's slot, with its roles filled.
pub type Mention {
  pub readonly party: Frozen<Party>,
  pub readonly form: Form,
  pub readonly is_capital: Bool,
  // The subject of this clause, if it's made up of participants.
  pub readonly subject: Frozen<Party>?,
  pub readonly place: Place,
  // The index of the earliest mention that's still recent.
  pub readonly recent_from: Size,
  // Whether it's an object that has all of its subject's people, whichever way they're told. This
  // is worked out once, since it takes as long as the subject is large.
  has_subject_in: Bool,
}
  claim @has_subject_in
    == (@form is :object and @subject is some(subject) and rules.holds(@party, subject))

pub type Choice = name | pronoun | reflexive

pub fn Mention.new(slot: Slot, take party: Frozen<Party>, take subject: Frozen<Party>?) -> Mention {
  form = slot.mark.form
  has_subject_in = is_object_holding(form, party, subject)
  Mention {
    party,
    form,
    is_capital: slot.mark.is_capital,
    subject,
    place: slot.place,
    recent_from: slot.recent_from,
    has_subject_in,
  }
}

// Returns this mention as it would be if its role held another party.
pub fn Mention.widened(self, take party: Frozen<Party>, place: Place) -> Mention {
  has_subject_in = is_object_holding(@form, party, @subject)
  Mention { ..self, party, place, has_subject_in }
}

pub fn Mention.with_recent_from(self, recent_from: Size) -> Mention {
  Mention { ..self, recent_from }
}

fn is_object_holding(form: Form, party: Party, subject: Frozen<Party>?) -> Bool {
  form is :object and subject is some(part) and party.holds(part)
}

pub fn Mention.holds_subject(self, viewer: Str?) -> Bool {
  claim result == rules.holds_subject(self, viewer)

  @has_subject_in and @subject is some(subject) and subject.is_told_as_in(@party, viewer)
}

pub fn Mention.choose(self, recent: [Telling], viewer: Str?) -> Choice {
  // An object is reflexive when it's the subject of its clause, and only then.
  claim (result is :reflexive) == rules.is_reflexive(self, viewer)

  // A pronoun never hides the subject inside an object.
  claim if rules.includes_subject(self, viewer) { result is not :pronoun } by {
    if @subject is some(subject) { prove subject.ids.has(subject.participants[0].id) }
  }

  // The viewer is never named.
  claim if rules.lone(@party) is some(only) and viewer == only.id { result is not :name }

  // Any other mention is a pronoun if that would be clear, and only then.
  claim if result is not :reflexive { (result is :pronoun) == rules.is_clear(self, recent, viewer) }

  // Whatever the rule says, "she" is never used with another "she" close by.
  claim if result is :pronoun
      and rules.lone(@party) is some(meant)
      and not @party.includes(viewer) {
    every earlier in recent {
      every other in earlier.mention.party.participants {
        other.id == meant.id
          or rules.hides(earlier, other.id)
          or rules.is_you(earlier.mention.party, other, viewer)
          or other.pronouns.word(@form) != meant.pronouns.word(@form)
      }
    }
  }

  // Whatever the rule says, nobody else is "they" with a count close by.
  claim if result is :pronoun
      and rules.word_for(@party.pronouns_for(viewer), @form) == @form.keyword {
    every earlier in recent {
      if earlier.has_count { rules.are_same(earlier.mention.party, @party, viewer) }
    }
  }

  // Whatever the rule says, after joined marks that go by "they", "their" means just them.
  claim if result is :pronoun
      and rules.word_for(@party.pronouns_for(viewer), @form) == @form.keyword
      and @place.follows is some(index) {
    every earlier in recent {
      if earlier.mention.place.series == index
          and not earlier.mention.place.is_owner
          and earlier.series is some(marks)
          and rules.lone(marks.whole.party) is none
          and not rules.has_viewer(marks.whole.party, viewer) {
        rules.are_same(marks.whole.party, @party, viewer)
      }
    }
  }

  // Whatever the rules say, one kind of mark for my group earns the other no reflexive or pronoun.
  claim if result is :reflexive and @subject is some(subject) {
    every group in subject.participants {
      if group.has_member(viewer) { subject.bodies.has(group.id) == @party.bodies.has(group.id) }
    }
  }

  claim if result is :pronoun and rules.lone(@party) is some(group) and group.has_member(viewer) {
    any earlier in recent {
      earlier.mention.party.ids.has(group.id)
        and earlier.mention.party.bodies.has(group.id) == @party.bodies.has(group.id)
    }
  }

  if @form is :object and @subject is some(subject) and subject.is_same(@party, viewer) {
    return :reflexive
  }

  if @party.is_only(viewer) { return :pronoun }
  if @reflexive_part(viewer) is not none { return :name }
  is_clear = @has_antecedent(recent, viewer) and not @has_rival_in(recent, viewer)
  if is_clear { :pronoun } else { :name }
}

fn Mention.has_antecedent(self, recent: [Telling], viewer: Str?) -> Bool {
  claim result == rules.is_known(self, recent, viewer)

  if not @party.is_list() { return are_identified(@party, recent, viewer) }
  was_listed = recent.any(earlier => {
    @takes_for(earlier).is_same(@party, viewer) or earlier.ends_list(@party, viewer)
  })

  if was_listed and are_identified(@party, recent, viewer) { return true }

  // A list with a count needs no more names, apart from those that its reflexive stood for.
  recent.any(earlier => {
    earlier.is_count_of(@party, viewer)
      and not (earlier.holds_subject
        and earlier.mention.subject is some(part)
        and not are_identified(part, recent, viewer))
  })
}

fn are_identified(party: Party, recent: [Telling], viewer: Str?) -> Bool {
  party.crowds.is_empty() and party.participants.all(participant => {
    is_body = party.has_as_body(participant, viewer)
    recent.any(earlier => {
      earlier.identifies(participant.id)
        and earlier.mention.party.has_as_body(participant, viewer) == is_body
    })
  })
}

// A possessive that follows joined marks takes each of them for the list of all their people.
fn Mention.takes_for(self, earlier: Telling) -> read Party {
  if @place.follows is some(index)
      and earlier.mention.place.joined_in() == index
      and earlier.series is some(series) {
    return series.whole.party
  }

  earlier.mention.party
}

// Whether this mention's pronoun could be taken to mean someone else who's recent.
fn Mention.has_rival_in(self, recent: [Telling], viewer: Str?) -> Bool {
  claim result == any earlier in recent { rules.is_confusing(earlier, self, viewer) }

  if @party.includes(viewer) {
    return recent.any(earlier => @shares_you_with(earlier, viewer))
  }

  word = @party.pronouns_for(viewer).word(@form)
  recent.any(earlier => {
    @shares_with_party(word, earlier, viewer) or @shares_with_series(word, earlier, viewer)
  })
}

// Whether an earlier mention, or the series that it ends, is another "you".
fn Mention.shares_you_with(self, earlier: Telling, viewer: Str?) -> Bool {
  claim result == rules.is_another_you(earlier, self, viewer)

  other = @takes_for(earlier)
  (other.includes(viewer) and not other.is_same(@party, viewer))
    or (earlier.ended_series() is some(series)
      and series.includes(viewer)
      and not series.is_same(@party, viewer))
}

// Whether this mention's word also fits an earlier one's party, its count or one of its people.
fn Mention.shares_with_party(self, word: Str, earlier: Telling, viewer: Str?) -> Bool {
  claim result == rules.party_shares(earlier, word, self, viewer)

  other = @takes_for(earlier)
  is_third_party = not other.is_same(@party, viewer) and not other.includes(viewer)
  if is_third_party and other.pronouns_for(viewer).has(word) { return true }

  told = earlier.mention.party
  if earlier.has_count and not told.is_same(@party, viewer) and plural_they.has(word) {
    return true
  }

  told.participants.any(participant => {
    not earlier.hides(participant.id)
      and not @party.is_only(participant.id)
      and not told.stands_for(participant, viewer)
      and participant.pronouns.has(word)
  })
}

// A series goes by "they", unless it's "you". Those who are in it have mentions of their own.
fn Mention.shares_with_series(self, word: Str, earlier: Telling, viewer: Str?) -> Bool {
  claim result == rules.series_shares(earlier, word, self, viewer)

  earlier.ended_series() is some(series)
    and plural_they.has(word)
    and not series.includes(viewer)
    and not series.is_same(@party, viewer)
}

// Returns the subject if it's all or part of this object, as in "Dana added herself and Sam".
pub inline fn Mention.reflexive_part(self, viewer: Str?) -> Frozen<Party>? {
  claim identical(result, if rules.includes_subject(self, viewer) { @subject } else { none })

  subject = try @subject
  is_own_group = @form is :object and subject.is_only(viewer) and @party.includes(viewer)
  if @holds_subject(viewer) or is_own_group { subject } else { none }
}

// Returns the list that this mention would be if it were spelled out.
pub fn Mention.listing(self, limit: Limit?, viewer: Str?) -> Listing {
  Listing(@party, @reflexive_part(viewer), limit, viewer)
}
