// Picks who's shown in a list that's spelled out, and who's left to the count that ends it, as in
// "herself, you, the rest of the team, Sam and 48 others".
import ./participant { Participant }
import ./party { Party }
import ./rules

// The most names that a list has, apart from some that are always shown.
pub type Limit = Int where it >= 1

// Who a participant is to the list's viewer. A group of theirs that's told as a body takes a place,
// as it does for a bystander, but is never hidden from them.
pub table Standing | uses_limit: Bool | can_be_counted: Bool {
  in_reflexive     | false            | false
  viewer           | false            | false
  own_group        | false            | false
  own_body         | true             | false
  other            | true             | true
}

// A party, as it's spelled out for one viewer.
pub type Listing {
  pub readonly party: read Party,
  // The people whom its reflexive stands for, if it has one.
  pub readonly reflexive: Frozen<Party>?,
  pub readonly viewer: Str?,
  // How many its count stands for, listed or not. A list with 0 has no count.
  pub readonly count: Int,
  // From this index on, each participant who can be counted is.
  pub readonly counted_from: Size,
}

pub fn Listing.new(
  party: Party,
  reflexive: Frozen<Party>?,
  limit: Limit?,
  viewer: Str?,
) -> Listing {
  from party, viewer
  claim identical(result.party, party)
    and identical(result.reflexive, reflexive)
    and result.viewer == viewer
  claim result.count == rules.count_size(party, reflexive, limit, viewer)
  claim every at, participant in party.participants {
    (at >= result.counted_from and rules.can_be_counted(participant, reflexive, viewer))
      == rules.is_counted(party, at, reflexive, limit, viewer)
  }

  // Whatever the rules say, the number is that of the people who aren't shown.
  claim result.counted_from <= party.participants.size
    and result.count
      == rules.countable(party.participants[result.counted_from..], reflexive, viewer)
        + rules.unlisted(party, reflexive)

  unlisted = unlisted_in_count(party, reflexive)
  naming_all = Listing {
    party,
    reflexive,
    viewer,
    count: unlisted,
    counted_from: party.participants.size,
  }

  most = limit else return naming_all

  var named = 0, left_over = 0, from: Size = 0
  for at, participant in party.participants {
    invariant from <= at and named <= most and (left_over == 0 or named == most)
    invariant named == rules.remaining(party.participants[..from], party, reflexive, viewer)
    invariant left_over == rules.countable(party.participants[from..at], reflexive, viewer)
    invariant left_over
      == rules.past_limit(party.participants[..at], party, reflexive, most, viewer)
    invariant named
      == min(rules.remaining(party.participants[..at], party, reflexive, viewer), most)
    invariant every earlier in 0..at {
      if rules.can_be_counted(party.participants[earlier], reflexive, viewer) {
        (earlier >= from)
          == (rules.remaining(party.participants[..earlier], party, reflexive, viewer) >= most)
      }
    }

    standing = naming_all.standing_of(participant)
    if named == most {
      if standing.can_be_counted { left_over += 1 }
    } else if standing.uses_limit {
      named += 1
      from = at + 1
    }
  }

  // "1 other" is no shorter than a name.
  if left_over == 0 or (left_over == 1 and unlisted == 0) { return naming_all }
  Listing { ..naming_all, count: left_over + unlisted, counted_from: from }
}

fn unlisted_in_count(party: Party, reflexive: Frozen<Party>?) -> Int {
  claim result == rules.unlisted(party, reflexive)
  claim result >= 0

  var total = 0
  for role, size in party.crowds {
    if not (reflexive is some(part) and part.crowds.has(role)) { total += size }
  }

  total
}

// This and `shown_as` are inline because calling them slows a long list.
inline fn Listing.standing_of(self, participant: Participant) -> Standing {
  if @reflexive is some(part) and part.ids.has(participant.id) { return :in_reflexive }
  if not participant.includes(@viewer) { return :other }
  if @viewer == participant.id { return :viewer }
  if @party.has_as_body(participant, @viewer) { :own_body } else { :own_group }
}

// Returns the standing of the participant at this index, or none if they're in the count.
pub inline fn Listing.shown_as(self, at: Size) -> Standing? {
  // Neither the viewer nor a group of theirs is ever hidden in a count.
  claim if result is none { not @party.participants[at].includes(@viewer) }

  standing = @standing_of(@party.participants[at])
  if at >= @counted_from and standing.can_be_counted { none } else { standing }
}

// Returns those who are in neither its reflexive nor its count.
pub fn Listing.shown_ids(self) -> Set<Text> {
  claim every id: Text {
    result.has(id)
      == (not (@reflexive is some(part) and part.ids.has(id))
        and any at, participant in @party.participants {
          participant.id == id
            and not (at >= @counted_from and rules.can_be_counted(participant, @reflexive, @viewer))
        })
  }

  var ids = Set<Text>()
  for at, participant in @party.participants {
    if @shown_as(at) is some(standing) and standing is not :in_reflexive { ids.add(participant.id) }
  }

  ids
}
