// A template's Series with an event's people in it, as a Mention is a Slot with its people.
import ./listing { Limit }
import ./mention { Mention }
import ./party { Party }
import ./rules
import ./series { Place, Series }

pub type FilledSeries {
  // The slot of the first mark. The others follow it.
  pub readonly first: Size,
  // The marks that are joined. The "her" of "Dana and her team" isn't one.
  pub readonly marks: List<Mention>,
  // One mark for all of their people, which can be told in their place.
  pub readonly whole: Mention,
  // Whether it goes on in unmarked words, so that it has more people than those.
  pub readonly has_others: Bool,
  // This is worked out once, since it takes as long as the marks are large.
  has_repeat: Bool,
} where marks.size > 0
  claim @has_repeat == rules.share_someone(@marks)

// `party` has the people of all its roles, and `mentions` has one for each of the template's slots.
pub fn FilledSeries.new(
  series: Series,
  take party: Frozen<Party>,
  mentions: [Mention],
) -> FilledSeries {
  first = series.first
  marks = mentions[first..first + series.roles.size]
  has_others = series.has_others()

  // One mark only ends a series if unmarked words are joined to it.
  is_last = has_others and marks[marks.size - 1].place.is_last
  whole = marks[0].widened(party, Place { ..marks[0].place, is_last })
  FilledSeries { first, marks, whole, has_others, has_repeat: has_repeat(marks) }
}

fn has_repeat(marks: [Mention]) -> Bool {
  claim result == rules.share_someone(marks)

  var seen = Set<Str>()
  for at, mark in marks {
    invariant not rules.share_someone(marks[..at])
    invariant every id: Text {
      seen.has(id) == any earlier in marks[..at] { earlier.party.ids.has(id) }
    }

    if mark.party.ids.any(id => seen.has(id)) { return true }
    for id in mark.party.ids { seen.add(id) }
  }

  false
}

pub fn FilledSeries.includes(self, viewer: Str?) -> Bool { @whole.party.includes(viewer) }

pub fn FilledSeries.is_same(self, party: Party, viewer: Str?) -> Bool {
  not @has_others and @whole.party.is_same(party, viewer)
}

pub fn FilledSeries.is_one_mark_for(self, limit: Limit?, viewer: Str?) -> Bool {
  claim result == rules.are_one_mark(self, limit, viewer)

  @has_repeat
    or (@whole.holds_subject(viewer) and not @marks.any(mark => mark.holds_subject(viewer)))
    or @marks.count(mark => mark.party.includes(viewer)) > 1
    or @whole.listing(limit, viewer).count > 0
}
