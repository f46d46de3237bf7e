// When a series is told as one mark, and how it counts as a list when it isn't.
part of rules

// Whether the marks of a series have to be told to this viewer as one mark.
pub spec fn are_one_mark(series: FilledSeries, limit: Limit?, viewer: Str?) -> Bool {
  share_someone(series.marks)
    or series.marks.count(mark => has_viewer(mark.party, viewer)) >= 2
    or split_subject(series.marks, series.whole, viewer)
    or count_size(series.whole.party, reflexive_part(series.whole, viewer), limit, viewer) > 0
}

pub spec fn split_subject(marks: [Mention], whole: Mention, viewer: Str?) -> Bool {
  holds_subject(whole, viewer) and every mark in marks { not holds_subject(mark, viewer) }
}

pub spec fn share_someone(marks: [Mention]) -> Bool {
  any at, mark in marks {
    any earlier in marks[..at] { earlier.party.ids.has_any(mark.party.ids) }
  }
}

pub spec fn tells_list(told: Telling, list: Party, viewer: Str?) -> Bool {
  are_same(told.mention.party, list, viewer) or ends_list(told, list, viewer)
}

spec fn ends_list(told: Telling, list: Party, viewer: Str?) -> Bool {
  told.mention.place.is_last
    and told.series is some(series)
    and not series.has_others
    and are_same(series.whole.party, list, viewer)
}

// To a possessive that follows joined marks, their people are in one role.
spec fn taken_for(earlier: Telling, mention: Mention) -> Party {
  place = earlier.mention.place
  is_followed =
    mention.place.follows is some(index) and place.series == index and not place.is_owner
  if is_followed and earlier.series is some(series) {
    series.whole.party
  } else {
    earlier.mention.party
  }
}
