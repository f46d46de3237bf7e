// Who a party is to one viewer: whether it's "you", the same as another, or a body.
part of rules

// The party's one participant, unless it's a list.
pub spec fn lone(party: Party) -> Participant? {
  if party.participants is [only] and party.crowds.size == 0 { only } else { none }
}

pub spec fn has_viewer(party: Party, viewer: Str?) -> Bool {
  any participant in party.participants { is_you(party, participant, viewer) }
}

// Of those who are told as bodies, only the viewer themself is "you", and not a group of theirs.
pub spec fn is_you(party: Party, participant: Participant, viewer: Str?) -> Bool {
  if party.bodies.has(participant.id) {
    viewer == participant.id
  } else {
    participant.includes(viewer)
  }
}

// Whether this is a group of the viewer's that doesn't stand for them here.
spec fn is_body(party: Party, participant: Participant, viewer: Str?) -> Bool {
  participant.includes(viewer) and not is_you(party, participant, viewer)
}

// Unlisted people are only the same if they're from the same role.
pub spec fn are_same(a: Party, b: Party, viewer: Str?) -> Bool {
  a.ids == b.ids and a.crowds == b.crowds and are_told_alike(a, b, viewer)
}

// To its members, a body is another participant than the same group at a plain mark.
spec fn are_told_alike(part: Party, whole: Party, viewer: Str?) -> Bool {
  every participant in part.participants {
    is_body(part, participant, viewer) == is_body(whole, participant, viewer)
  }
}

pub spec fn holds(whole: Party, part: Party) -> Bool {
  whole.ids.has_all(part.ids) and every role, _ in part.crowds { whole.crowds.has(role) }
}

pub spec fn third_person(party: Party) -> Pronouns {
  if lone(party) is some(only) { only.pronouns } else { plural_they }
}

pub spec fn word_for(pronouns: Pronouns, form: Form) -> Str {
  match form {
    :subject => pronouns.subject
    :object => pronouns.object
    :possessive => pronouns.possessive
    :independent => pronouns.independent
  }
}

spec fn goes_by(pronouns: Pronouns, word: Str) -> Bool {
  any form in Form.all { unicode.equals_no_case(word, word_for(pronouns, form)) }
}
