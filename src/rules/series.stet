// When a series is told as one mark, and how it counts as a list when it isn't.
part of rules

// Whether the marks of a series have to be told to this viewer as one mark.
pub spec fn are_one_mark(joined: JoinedMarks, limit: Limit?, viewer: Str?) -> Bool {
  share_someone(joined.marks)
    or joined.marks.count(mark => has_viewer(mark.party, viewer)) >= 2
    or split_subject(joined.marks, joined.whole, viewer)
    or count_size(joined.whole.party, reflexive_part(joined.whole, viewer), limit, viewer) > 0
}

pub spec fn split_subject(marks: [Mention], whole: Mention, viewer: Str?) -> Bool {
  holds_subject(whole, viewer) and every mark in marks { not holds_subject(mark, viewer) }
}

pub spec fn share_someone(marks: [Mention]) -> Bool {
  any at, mark in marks {
    any earlier in marks[..at] { earlier.party.ids.has_any(mark.party.ids) }
  }
}

pub spec fn tells_list(mention: Mention, list: Party, viewer: Str?) -> Bool {
  are_same(mention.party, list, viewer) or ends_list(mention, list, viewer)
}

spec fn ends_list(mention: Mention, list: Party, viewer: Str?) -> Bool {
  mention.joined is some(joined) and not joined.has_others and are_same(joined.party, list, viewer)
}

// To a possessive that follows joined marks, their people are in one role.
spec fn taken_for(earlier: Mention, mention: Mention) -> Party {
  match mention.follows {
    some(marks) if earlier.in_series == marks.series => marks.party
    else => earlier.party
  }
}
