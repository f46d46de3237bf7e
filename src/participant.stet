// A person, thing or group that takes part in an event.
import unicode
import ./grammar { Number }
import ./pronouns { Pronouns, plural_they }

pub type Participant {
  // Says who this is. A viewer is given by the same id.
  pub readonly id: Text,
  pub readonly name: Text,
  pub readonly pronouns: Pronouns,
  // The number of a verb that follows the name.
  pub readonly number: Number,
  pub readonly is_description: Bool = false,
  members: Members = :few(Set()),
}
  // Whatever the caller passes, nobody reads "they is" or "she are".
  claim if @pronouns.subject.equals_no_case_ascii("they") { @pronouns.verb_number is :plural }
  claim every word in ["she", "he", "it"] {
    if @pronouns.subject.equals_no_case_ascii(word) { @pronouns.verb_number is :singular }
  }

// Every event copies its participants, so a large group's ids are shared. A small group's aren't,
// since a Frozen would keep it from being a constant.
type Members = few(Set<Text>) | many(Frozen<Set<Text>>)

const max_few = 1000

fn Members.new(ids: [Text]) -> Members {
  all = Set.of(ids)
  if all.size <= max_few { :few(all) } else { :many(Frozen.of(all)) }
}

fn Members.has(self, id: Str) -> Bool {
  match self {
    :few(ids) => ids.has(id)
    :many(ids) => ids.has(id)
  }
}

pub fn Participant.new(
  id: Str,
  name: Str,
  pronouns: Pronouns,
  number: Number = :singular,
) -> Participant {
  claim every viewer: Text { result.includes(viewer) == (viewer == id) }

  Participant { id, name, number, pronouns: normalize(pronouns, number) }
}

// A group whose members, given by id, read "you and the rest of" before its name. The number is
// that of the name, as in "the team shares" and "the admins share".
pub fn Participant.group(
  id: Str,
  name: Str,
  pronouns: Pronouns,
  number: Number,
  members: [Text],
) -> Participant {
  claim every viewer: Text {
    result.includes(viewer) == (viewer == id or members.has(viewer))
  }

  Participant {
    id,
    name,
    number,
    pronouns: normalize(pronouns, :plural),
    members: Members(members),
  }
}

// Says that the name is made of ordinary words, such as "the admins" or "someone", so that it takes
// a capital where a pronoun would. Other names keep their case, since "Dana42" isn't "dana42".
pub fn Participant.as_description(take self) -> Participant {
  Participant { ..self, is_description: true }
}

// Whether the viewer is this participant, or one of its members.
pub fn Participant.includes(self, viewer: Str?) -> Bool {
  viewer is some(id) and (id == @id or @members.has(id))
}

// A viewer who has the group's own id is the group, and not one of its members.
internal fn Participant.has_member(self, viewer: Str?) -> Bool {
  viewer is some(id) and id != @id and @members.has(id)
}

// Trims the words, and corrects what follows from them. `referent` is how many they stand for.
fn normalize(given: Pronouns, referent: Number) -> Pronouns {
  subject = unicode.trim(given.subject)
  reflexive = unicode.trim(given.reflexive)
  is_themselves = referent is :plural and reflexive.equals_no_case_ascii("themself")
  Pronouns {
    subject,
    object: unicode.trim(given.object),
    possessive: unicode.trim(given.possessive),
    independent: unicode.trim(given.independent),
    reflexive: if is_themselves { plural_they.reflexive } else { reflexive },
    verb_number: usual_number(subject) else given.verb_number,
  }
}

fn usual_number(subject: Str) -> Number? {
  if subject.equals_no_case_ascii("they") { return :plural }
  if ["she", "he", "it"].any(word => subject.equals_no_case_ascii(word)) { :singular } else { none }
}
