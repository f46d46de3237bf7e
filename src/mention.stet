// Decides whether a mention is a name, a pronoun or a reflexive.
import ./grammar { Form }
import ./party { Party }

// A template's slot, with its roles filled.
pub data Mention {
  party: Frozen<Party>,
  form: Form,
  is_capital: Bool,
  // The subject of this clause, if it's a participant.
  subject: Frozen<Party>?,
}

pub type Choice = name | pronoun | reflexive

pub fn Mention.choose(self, viewer: Str?) -> Choice {
  if @form is :object and @subject is some(subject) and subject.ids == @party.ids {
    return :reflexive
  }

  if @party.is_only(viewer) { :pronoun } else { :name }
}

// Returns the subject if it's all or part of this object, as in "Dana added herself and Sam".
pub fn Mention.reflexive_part(self) -> Frozen<Party>? {
  subject = try @subject
  if @form is :object and @party.ids.has_all(subject.ids) { subject } else { none }
}
