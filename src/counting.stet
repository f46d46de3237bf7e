// Works out who's left to the count that ends a list, as in "Dana, Sam and 48 others".
import ./participant { Participant }
import ./party { Party }
import ./rules

// The most names that a list has, apart from some that are always shown.
pub type Limit = Int where it >= 1

// The count of one list, as it's spelled out for one viewer.
pub data Count {
  // How many it stands for, listed or not. A list with 0 has no count.
  size: Int,
  // From this index on, each participant who isn't always shown is counted.
  from: Size,
}

// A reflexive stands for those in `subject`.
pub fn Count.new(party: Party, subject: Frozen<Party>?, limit: Limit?, viewer: Str?) -> Count {
  claim result.size == rules.count_size(party, subject, limit, viewer)
  claim every at, participant in party.participants {
    (at >= result.from and rules.can_be_counted(participant, subject, viewer))
      == rules.is_counted(party, at, subject, limit, viewer)
  }

  // Whatever the rules say, the number is that of the people who aren't shown.
  claim result.from <= party.participants.size
    and result.size
      == rules.countable(party.participants[result.from..], subject, viewer)
        + rules.unlisted(party, subject)

  unlisted = unlisted_outside(party, subject)
  naming_all = Count { size: unlisted, from: party.participants.size }
  most = limit else return naming_all

  var named = 0, left_over = 0, from: Size = 0
  for at, participant in party.participants {
    invariant from <= at and named <= most and (left_over == 0 or named == most)
    invariant named == rules.remaining(party.participants[..from], party, subject, viewer)
    invariant left_over == rules.countable(party.participants[from..at], subject, viewer)
    invariant left_over == rules.past_limit(party.participants[..at], party, subject, most, viewer)
    invariant named == min(rules.remaining(party.participants[..at], party, subject, viewer), most)
    invariant every earlier in 0..at {
      if rules.can_be_counted(party.participants[earlier], subject, viewer) {
        (earlier >= from)
          == (rules.remaining(party.participants[..earlier], party, subject, viewer) >= most)
      }
    }

    if named == most {
      if not is_always_shown(participant, subject, viewer) { left_over += 1 }
    } else if uses_limit(participant, party, subject, viewer) {
      named += 1
      from = at + 1
    }
  }

  // "1 other" is no shorter than a name.
  if left_over == 0 or (left_over == 1 and unlisted == 0) { return naming_all }
  Count { size: left_over + unlisted, from }
}

// Whether it stands for the participant at this index of its list.
pub fn Count.has(self, at: Size, party: Party, subject: Frozen<Party>?, viewer: Str?) -> Bool {
  // Neither the viewer nor a group of theirs is ever hidden in a count.
  claim if result { not party.participants[at].includes(viewer) }

  at >= @from and not is_always_shown(party.participants[at], subject, viewer)
}

fn is_always_shown(participant: Participant, subject: Frozen<Party>?, viewer: Str?) -> Bool {
  participant.includes(viewer) or (subject is some(part) and part.ids.has(participant.id))
}

// A group of the viewer's that's told as a body takes a place, as it does for a bystander.
fn uses_limit(
  participant: Participant,
  party: Party,
  subject: Frozen<Party>?,
  viewer: Str?,
) -> Bool {
  not party.stands_for(participant, viewer)
    and not (subject is some(part) and part.ids.has(participant.id))
}

fn unlisted_outside(party: Party, subject: Frozen<Party>?) -> Int {
  claim result == rules.unlisted(party, subject)
  claim result >= 0

  var total = 0
  for role, size in party.crowds {
    if not (subject is some(part) and part.crowds.has(role)) { total += size }
  }

  total
}
