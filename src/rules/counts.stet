// Whom a list that's spelled out shows, and whom it counts.
part of rules

// The number in the count of a list that's spelled out, with a reflexive for those in `subject`.
pub spec fn count_size(party: Party, subject: Frozen<Party>?, limit: Limit?, viewer: Str?) -> Int {
  left_over(party, subject, limit, viewer) + unlisted(party, subject)
}

// Whether the participant at this index is in that count.
pub spec fn is_counted(
  party: Party,
  at: Int,
  subject: Frozen<Party>?,
  limit: Limit?,
  viewer: Str?,
) -> Bool {
  participant = party.participants.get(at) else return false
  most = limit else return false
  can_be_counted(participant, subject, viewer)
    and remaining(party.participants[..at], party, subject, viewer) >= most
    and left_over(party, subject, limit, viewer) > 0
}

// Whether a list that's spelled out has this participant, outside of its reflexive and its count.
pub spec fn shows(
  party: Party,
  id: Str,
  subject: Frozen<Party>?,
  limit: Limit?,
  viewer: Str?,
) -> Bool {
  not (subject is some(part) and part.ids.has(id)) and any at, participant in party.participants {
    participant.id == id and not is_counted(party, at, subject, limit, viewer)
  }
}

// How many listed participants are in that count.
pub spec fn left_over(party: Party, subject: Frozen<Party>?, limit: Limit?, viewer: Str?) -> Int {
  most = limit else return 0
  over = past_limit(party.participants, party, subject, most, viewer)
  if over >= 2 or (over == 1 and unlisted(party, subject) > 0) { over } else { 0 }
}

// How many of a party's first participants can be counted, and come after its limit is used up.
pub spec fn past_limit(
  first: [Participant],
  party: Party,
  subject: Frozen<Party>?,
  most: Int,
  viewer: Str?,
) -> Int {
  last = first.last() else return 0
  before = first[..first.size - 1]
  is_past =
    can_be_counted(last, subject, viewer) and remaining(before, party, subject, viewer) >= most
  past_limit(before, party, subject, most, viewer) + if is_past { 1 } else { 0 }
}

// How many of these participants of a party use up its limit.
pub spec fn remaining(
  participants: [Participant],
  party: Party,
  subject: Frozen<Party>?,
  viewer: Str?,
) -> Int {
  participants.count(participant => {
    not is_you(party, participant, viewer)
      and not (subject is some(part) and part.ids.has(participant.id))
  })
}

pub spec fn countable(participants: [Participant], subject: Frozen<Party>?, viewer: Str?) -> Int {
  participants.count(participant => can_be_counted(participant, subject, viewer))
}

// A group of the viewer's never can, even as a body.
pub spec fn can_be_counted(
  participant: Participant,
  subject: Frozen<Party>?,
  viewer: Str?,
) -> Bool {
  not participant.includes(viewer) and not (subject is some(part) and part.ids.has(participant.id))
}

pub spec fn unlisted(party: Party, subject: Frozen<Party>?) -> Int {
  party.crowds.entry_list().sum(crowd => {
    if subject is some(part) and part.crowds.has(crowd.key) { 0 } else { Int(crowd.value) }
  })
}
