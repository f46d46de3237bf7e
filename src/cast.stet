// Checks who the caller has put in each role.
import ./participant { Participant }
import ./party { Party }

// A missing role or value is given by its name, and a faulty participant by its id.
pub type CastError =
  | missing_role(Text)
  | missing_value(Text)
  | blank_name(Text)
  | blank_pronoun(Text)
  | you_as_pronoun(Text)
  | conflicting_id(Text)

pub CastError is Shown {
  fn text(self) -> Text {
    match self {
      :missing_role(role) => "nobody has the role {role}"
      :missing_value(name) => "no value is named {name}. If it's a role, write \{{name}:they}"
      :blank_name(id) => "participant {id} has a blank name"
      :blank_pronoun(id) => "participant {id} has a blank pronoun"
      :you_as_pronoun(id) => "participant {id} has a form of \"you\" as a pronoun"
      :conflicting_id(id) => "two different participants have the id {id}"
    }
  }
}

pub fn parties_by_role(cast: [(Str, Participant)]) -> Map<Text, Party> fails CastError {
  var parties = Map<Text, Party>(), by_id = Map<Text, Participant>()
  for (role, participant) in cast {
    id = participant.id
    if participant.name.is_blank() { fail :blank_name(id) }
    if participant.pronouns.has_blank() { fail :blank_pronoun(id) }

    // Every other viewer would take it to mean themself.
    if participant.pronouns.has_you() { fail :you_as_pronoun(id) }

    // If user 7 and folder 7 were let through, the user would read "You shared yourself".
    if by_id.get_or_insert(id, participant) != participant { fail :conflicting_id(id) }

    parties.get_or_insert_by(role, () => Party(participant)).add(participant)
  }

  parties
}
