// Checks who the caller has put in each role.
import ./bodies
import ./markup { Role }
import ./participant { Participant }
import ./party { CrowdSize, Party, max_unlisted }
import ./rules

// A role or a value is given by its name, and a faulty participant by its id.
pub type CastError =
  | missing_role(Text)
  | missing_value(Text)
  | blank_name(Text)
  | blank_pronoun(Text)
  | you_as_pronoun(Text)
  | conflicting_id(Text)
  | bad_unlisted(Text)
  | nobody_listed(Text)
  | bad_limit(Int)

pub CastError is Shown {
  fn text(self) -> Text {
    match self {
      :missing_role(role) => "nobody has the role {role}"
      :missing_value(name) => "no value is named {name}. If it's a role, write \{{name}:they}"
      :blank_name(id) => "participant {id} has a blank name"
      :blank_pronoun(id) => "participant {id} has a blank pronoun"
      :you_as_pronoun(id) => "participant {id} has a form of \"you\" as a pronoun"
      :conflicting_id(id) => "two different participants have the id {id}"
      :bad_unlisted(role) => "the number of unlisted people in the role {role} isn't from 0 to {max_unlisted.with_commas()}"
      :nobody_listed(role) => "the role {role} has unlisted people, but nobody listed"
      :bad_limit(limit) => "the limit on names is {limit}, and has to be at least 1"
    }
  }
}

// The caller's list of roles and participants, indexed by role.
pub type Cast {
  pub readonly given: Given,
  // Each role's party, as a plain mark has it.
  parties: Map<Text, Frozen<Party>>,
  // A party with bodies is a copy, so it's only made when it's needed, and only once.
  with_bodies: Map<Role, Frozen<Party>> = Map(),
}
  claim every name, party in @parties {
    has_people_of(party, [name], @given) and party.bodies.size == 0
  }
  claim every role, party in @with_bodies { is_cast_as(party, [role], @given) }

// The participants in each role, and the numbers of unlisted people, as the caller passed them.
pub data Given { listed: [(Str, Participant)], unlisted: [(Str, Int)] }

pub fn Cast.new(given: Given) -> Cast fails CastError {
  claim if succeeds { identical(result.given, given) }
  claim if succeeds { has_no_false_you(given.listed) }

  by_role = parties_by_role(given.listed)
  crowds = crowds_by_role(given.unlisted)
  for role, _ in crowds {
    if not by_role.has(role) { fail :nobody_listed(role) }
  }

  var parties = Map<Text, Frozen<Party>>()
  for role, listed in take by_role {
    var party = listed
    if crowds.get(role) is some(size) { party.add_crowd(role, size) }
    parties[role] = Frozen.of(party)
  }

  Cast { given, parties }
}

// Returns everyone in a role, with none of them as a body.
pub fn Cast.people_in(self, role: Str) -> read Frozen<Party> fails CastError {
  claim if succeeds {
    has_people_of(result, [role], @given) and result.bodies.size == 0
  }

  claim if succeeds {
    every id: Text { result.ids.has(id) == is_in(role, id, @given.listed) }
  }

  @parties.get(role) else fail :missing_role(role)
}

pub fn Cast.party_in(edit self, role: Role) -> Frozen<Party> fails CastError {
  claim identical(@given, old @given)
  claim if succeeds { is_cast_as(result, [role], @given) }

  if not role.is_body { return @people_in(role.name) }
  if @with_bodies.get(role) is some(party) { return party }

  party = Frozen.of(@party_in_all([role]))
  @with_bodies[role] = party
  party
}

pub fn Cast.party_in_all(self, roles: [Role]) -> Party fails CastError {
  claim if succeeds { is_cast_as(result, roles, @given) }

  var party = copy @people_in(roles[0].name).value
  for at in 1..roles.size {
    invariant has_people_of(party, roles[..at].map(role => role.name), @given)

    party.add_all(@people_in(roles[at].name))
  }

  bodies.mark_in(edit party, roles, self)
  party
}

fn parties_by_role(cast: [(Str, Participant)]) -> Map<Text, Party> fails CastError {
  claim if succeeds { has_no_false_you(cast) }
  claim if succeeds {
    every role, party in result {
      is_listed_as(party, [role], cast) and party.crowds.size == 0 and party.bodies.size == 0
    }
  }

  var parties = Map<Text, Party>(), by_id = Map<Text, Participant>()
  for at, (role, participant) in cast {
    invariant every name, party in parties {
      is_listed_as(party, [name], cast[..at]) and party.crowds.size == 0 and party.bodies.size == 0
    }

    invariant every entry in cast[..at] { parties.has(entry.0) }

    id = participant.id
    if participant.name.is_blank() { fail :blank_name(id) }
    if participant.pronouns.has_blank() { fail :blank_pronoun(id) }

    // Every other viewer would take it to mean themself.
    if participant.pronouns.has_you() { fail :you_as_pronoun(id) }

    // If user 7 and folder 7 were let through, the user would read "You shared yourself".
    if by_id.get(id) is some(earlier) and earlier != participant { fail :conflicting_id(id) }
    by_id[id] = participant

    parties.get_or_insert_by(role, () => Party(participant)).add(participant)
  }

  parties
}

// Leaves out a role whose number is 0.
fn crowds_by_role(unlisted: [(Str, Int)]) -> Map<Text, CrowdSize> fails CastError {
  claim if succeeds {
    every role: Text { Int(result.get(role) else 0) == last_number(unlisted, role) }
  }

  var numbers = Map<Text, Int>(), crowds = Map<Text, CrowdSize>()
  for at, (role, number) in unlisted {
    invariant every name: Text {
      (numbers.get(name) else 0) == last_number(unlisted[..at], name)
    }

    numbers[role] = number
  }

  for role, number in numbers {
    if number != 0 {
      crowds[role] = CrowdSize.of(number) else fail :bad_unlisted(role)
    }
  }

  crowds
}

pub spec fn has_no_false_you(cast: [(Str, Participant)]) -> Bool {
  every entry in cast { not rules.has_form_of_you(entry.1.pronouns) }
}

// Whether a party is everyone that the cast puts in these roles, and nobody else.
pub spec fn is_cast_as(party: Party, roles: [Role], cast: Given) -> Bool {
  has_people_of(party, roles.map(role => role.name), cast)
    and bodies.are_marked_in(party, roles, cast)
}

spec fn has_people_of(party: Party, roles: [Text], cast: Given) -> Bool {
  is_listed_as(party, roles, cast.listed) and has_crowds_of(party, roles, cast.unlisted)
}

pub spec fn is_in(role: Str, id: Str, cast: [(Str, Participant)]) -> Bool {
  any entry in cast { entry.0 == role and entry.1.id == id }
}

spec fn has_crowds_of(party: Party, roles: [Text], unlisted: [(Str, Int)]) -> Bool {
  every role: Text {
    Int(party.crowds.get(role) else 0)
      == if roles.has(role) { last_number(unlisted, role) } else { 0 }
  }
}

spec fn last_number(unlisted: [(Str, Int)], role: Str) -> Int {
  last = unlisted.last() else return 0
  if last.0 == role { last.1 } else { last_number(unlisted[..unlisted.size - 1], role) }
}

spec fn is_listed_as(party: Party, roles: [Text], cast: [(Str, Participant)]) -> Bool {
  has_all_in(party, roles, cast) and has_only_in(party, roles, cast)
}

spec fn has_all_in(party: Party, roles: [Text], cast: [(Str, Participant)]) -> Bool {
  every entry in cast {
    if roles.has(entry.0) { party.ids.has(entry.1.id) }
  }
}

spec fn has_only_in(party: Party, roles: [Text], cast: [(Str, Participant)]) -> Bool {
  every participant in party.participants {
    any entry in cast { roles.has(entry.0) and identical(entry.1, participant) }
  }
}
