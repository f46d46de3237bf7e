// Whom a list that's spelled out shows, and whom it counts. In each of these, `reflexive` is the
// people whom the list's reflexive stands for.
part of rules

// The number in the count of a list that's spelled out.
pub spec fn count_size(
  party: Party,
  reflexive: Frozen<Party>?,
  limit: Limit?,
  viewer: Str?,
) -> Int {
  left_over(party, reflexive, limit, viewer) + unlisted(party, reflexive)
}

// Whether the participant at this index is in that count.
pub spec fn is_counted(
  party: Party,
  at: Int,
  reflexive: Frozen<Party>?,
  limit: Limit?,
  viewer: Str?,
) -> Bool {
  participant = party.participants.get(at) else return false
  most = limit else return false
  can_be_counted(participant, reflexive, viewer)
    and remaining(party.participants[..at], party, reflexive, viewer) >= most
    and left_over(party, reflexive, limit, viewer) > 0
}

// Whether a list that's spelled out has this participant, outside of its reflexive and its count.
pub spec fn shows(
  party: Party,
  id: Str,
  reflexive: Frozen<Party>?,
  limit: Limit?,
  viewer: Str?,
) -> Bool {
  not (reflexive is some(part) and part.ids.has(id)) and any at, participant in party.participants {
    participant.id == id and not is_counted(party, at, reflexive, limit, viewer)
  }
}

// How many listed participants are in that count.
pub spec fn left_over(party: Party, reflexive: Frozen<Party>?, limit: Limit?, viewer: Str?) -> Int {
  most = limit else return 0
  over = past_limit(party.participants, party, reflexive, most, viewer)
  if over >= 2 or (over == 1 and unlisted(party, reflexive) > 0) { over } else { 0 }
}

// How many of a party's first participants can be counted, and come after its limit is used up.
pub spec fn past_limit(
  first: [Participant],
  party: Party,
  reflexive: Frozen<Party>?,
  most: Int,
  viewer: Str?,
) -> Int {
  last = first.last() else return 0
  before = first[..first.size - 1]
  is_past =
    can_be_counted(last, reflexive, viewer) and remaining(before, party, reflexive, viewer) >= most
  past_limit(before, party, reflexive, most, viewer) + if is_past { 1 } else { 0 }
}

// How many of these participants of a party use up its limit.
pub spec fn remaining(
  participants: [Participant],
  party: Party,
  reflexive: Frozen<Party>?,
  viewer: Str?,
) -> Int {
  participants.count(participant => {
    not is_you(party, participant, viewer)
      and not (reflexive is some(part) and part.ids.has(participant.id))
  })
}

pub spec fn countable(participants: [Participant], reflexive: Frozen<Party>?, viewer: Str?) -> Int {
  participants.count(participant => can_be_counted(participant, reflexive, viewer))
}

// A group of the viewer's never can, even as a body.
pub spec fn can_be_counted(
  participant: Participant,
  reflexive: Frozen<Party>?,
  viewer: Str?,
) -> Bool {
  not participant.includes(viewer)
    and not (reflexive is some(part) and part.ids.has(participant.id))
}

pub spec fn unlisted(party: Party, reflexive: Frozen<Party>?) -> Int {
  party.crowds.entry_list().sum(crowd => {
    if reflexive is some(part) and part.crowds.has(crowd.key) { 0 } else { Int(crowd.value) }
  })
}
