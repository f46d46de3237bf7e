// A person or thing that takes part in an event.
import ./grammar { Number }
import ./pronouns { Pronouns, plural_they }

pub type Participant {
  // Says who this is. A viewer is given by the same id.
  pub readonly id: Text,
  pub readonly name: Text,
  pub readonly pronouns: Pronouns,
  // The number of a verb that follows the name.
  pub readonly number: Number,
  pub readonly is_description: Bool = false,
}

pub fn Participant.new(
  id: Str,
  name: Str,
  pronouns: Pronouns,
  number: Number = :singular,
) -> Participant {
  Participant {
    id,
    name,
    number,
    pronouns: if number is :plural { for_many(pronouns) } else { pronouns },
  }
}

// Says that the name is made of ordinary words, such as "the admins" or "someone", so that it takes
// a capital where a pronoun would. Other names keep their case, since "Dana42" isn't "dana42".
pub fn Participant.as_description(take self) -> Participant {
  Participant { ..self, is_description: true }
}

pub fn Participant.includes(self, viewer: Str?) -> Bool { viewer == @id }

fn for_many(pronouns: Pronouns) -> Pronouns {
  if pronouns == Pronouns.they() { plural_they } else { pronouns }
}
