// Checks who the caller has put in each role.
import ./participant { Participant }
import ./party { CrowdSize, Party, max_unlisted }

// A role or a value is given by its name, and a faulty participant by its id.
pub type CastError =
  | missing_role(Text)
  | missing_value(Text)
  | blank_name(Text)
  | blank_pronoun(Text)
  | you_as_pronoun(Text)
  | conflicting_id(Text)
  | bad_unlisted(Text)
  | nobody_listed(Text)
  | bad_limit(Int)

pub CastError is Shown {
  fn text(self) -> Text {
    match self {
      :missing_role(role) => "nobody has the role {role}"
      :missing_value(name) => "no value is named {name}. If it's a role, write \{{name}:they}"
      :blank_name(id) => "participant {id} has a blank name"
      :blank_pronoun(id) => "participant {id} has a blank pronoun"
      :you_as_pronoun(id) => "participant {id} has a form of \"you\" as a pronoun"
      :conflicting_id(id) => "two different participants have the id {id}"
      :bad_unlisted(role) => "the number of unlisted people in the role {role} isn't from 0 to {max_unlisted.with_commas()}"
      :nobody_listed(role) => "the role {role} has unlisted people, but nobody listed"
      :bad_limit(limit) => "the limit on names is {limit}, and has to be at least 1"
    }
  }
}

// The caller's list of roles and participants, indexed by role.
pub type Cast { pub readonly entries: [(Str, Participant)], parties: Map<Text, Frozen<Party>> }
  claim every role, party in @parties { is_cast_as(party, [role], @entries) }

pub fn Cast.new(entries: [(Str, Participant)], unlisted: [(Str, Int)]) -> Cast fails CastError {
  claim if succeeds { identical(result.entries, entries) }

  var by_role = parties_by_role(entries), numbers = Map<Text, Int>()
  for (role, number) in unlisted { numbers[role] = number }
  for role, number in numbers {
    if number == 0 { continue }
    size = CrowdSize.of(number) else fail :bad_unlisted(role)
    edit party = by_role.get(role) else fail :nobody_listed(role)
    party.add_crowd(role, size)
  }

  var parties = Map<Text, Frozen<Party>>()
  for role, party in take by_role { parties[role] = Frozen.of(party) }
  Cast { entries, parties }
}

pub fn Cast.party_in(self, role: Str) -> Frozen<Party> fails CastError {
  claim if succeeds { is_cast_as(result, [role], @entries) }

  @parties.get(role) else fail :missing_role(role)
}

pub fn Cast.party_in_all(self, roles: [Text]) -> Party fails CastError {
  claim if succeeds { is_cast_as(result, roles, @entries) }

  var party = Party(@party_in(roles[0]).participants[0])
  for at, role in roles {
    invariant has_all_in(party, roles[..at], @entries) and has_only_in(party, roles, @entries)

    party.add_all(@party_in(role))
  }

  party
}

fn parties_by_role(cast: [(Str, Participant)]) -> Map<Text, Party> fails CastError {
  claim if succeeds {
    every role, party in result { is_cast_as(party, [role], cast) }
  }

  var parties = Map<Text, Party>(), by_id = Map<Text, Participant>()
  for at, (role, participant) in cast {
    invariant every name, party in parties { is_cast_as(party, [name], cast[..at]) }
    invariant every entry in cast[..at] { parties.has(entry.0) }

    id = participant.id
    if participant.name.is_blank() { fail :blank_name(id) }
    if participant.pronouns.has_blank() { fail :blank_pronoun(id) }

    // Every other viewer would take it to mean themself.
    if participant.pronouns.has_you() { fail :you_as_pronoun(id) }

    // If user 7 and folder 7 were let through, the user would read "You shared yourself".
    if by_id.get(id) is some(earlier) and earlier != participant { fail :conflicting_id(id) }
    by_id[id] = participant

    parties.get_or_insert_by(role, () => Party(participant)).add(participant)
  }

  parties
}

// Whether a party is everyone that the cast puts in these roles, and nobody else.
pub spec fn is_cast_as(party: Party, roles: [Text], cast: [(Str, Participant)]) -> Bool {
  has_all_in(party, roles, cast) and has_only_in(party, roles, cast)
}

spec fn has_all_in(party: Party, roles: [Text], cast: [(Str, Participant)]) -> Bool {
  every entry in cast {
    if roles.has(entry.0) { party.ids.has(entry.1.id) }
  }
}

spec fn has_only_in(party: Party, roles: [Text], cast: [(Str, Participant)]) -> Bool {
  every participant in party.participants {
    any entry in cast { roles.has(entry.0) and identical(entry.1, participant) }
  }
}
