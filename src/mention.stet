// Decides whether a mention is a name, a pronoun or a reflexive.
import ./grammar { Form }
import ./party { Party }

// A template's slot, with its roles filled.
pub data Mention {
  party: Frozen<Party>,
  form: Form,
  is_capital: Bool,
  is_joined: Bool,
  // The subject of this clause, if it's a participant.
  subject: Frozen<Party>?,
  // The index of the earliest mention that's still recent.
  recent_from: Size,
}

pub type Choice = name | pronoun | reflexive

pub fn Mention.choose(self, recent: [Mention], viewer: Str?) -> Choice {
  if @form is :object and @subject is some(subject) and subject.ids == @party.ids {
    return :reflexive
  }

  if @party.is_only(viewer) { return :pronoun }
  is_clear =
    @has_antecedent(recent, viewer) and not recent.any(earlier => @is_rival(earlier.party, viewer))
  if is_clear { :pronoun } else { :name }
}

// A reflexive isn't enough, since it can come before the name: "After adding herself, Dana left".
fn Mention.has_antecedent(self, recent: [Mention], viewer: Str?) -> Bool {
  (@party.participants.size == 1 or recent.any(earlier => earlier.party.ids == @party.ids))
    and @party.participants.all(
      participant => recent.any(earlier => earlier.identifies(participant.id, viewer))
    )
}

fn Mention.identifies(self, id: Str, viewer: Str?) -> Bool {
  @party.ids.has(id) and not (@reflexive_part(viewer) is some(part) and part.ids.has(id))
}

// Whether this mention's pronoun could be taken for the other party, or for someone listed in it.
fn Mention.is_rival(self, other: Party, viewer: Str?) -> Bool {
  if @party.includes(viewer) { return other.includes(viewer) and other.ids != @party.ids }

  word = @party.pronouns_for(viewer).word(@form)
  if other.ids != @party.ids and other.pronouns_for(viewer).has(word) { return true }
  other.participants.any(participant => {
    not @party.is_only(participant.id)
      and not participant.includes(viewer)
      and participant.pronouns.has(word)
  })
}

// Returns the subject if it's all or part of this object, as in "Dana added herself and Sam".
pub fn Mention.reflexive_part(self, viewer: Str?) -> Frozen<Party>? {
  subject = try @subject
  is_part = @party.ids.has_all(subject.ids) or (subject.is_only(viewer) and @party.includes(viewer))
  if @form is :object and is_part { subject } else { none }
}
