// Decides whether a mention is a name, a pronoun or a reflexive.
import ./grammar { Form }
import ./party { Party }
import ./pronouns { Pronouns, plural_they }

// A template's slot, with its roles filled.
pub data Mention {
  party: Frozen<Party>,
  form: Form,
  is_capital: Bool,
  // The subject of this clause, if it's made up of participants.
  subject: Frozen<Party>?,
  // The series that this mention ends. From here on, its people have been mentioned together.
  joined: Joined?,
  // The index of the earliest mention that's still recent.
  recent_from: Size,
}

// A template's series, with its roles filled.
pub data Joined { party: Frozen<Party>, has_others: Bool }

pub type Choice = name | pronoun | reflexive

pub fn Mention.choose(self, recent: [Mention], viewer: Str?) -> Choice {
  // An object is reflexive when it's the subject of its clause, and only then.
  claim (result is :reflexive)
    == (@form is :object and @subject is some(subject) and subject.ids == @party.ids)

  // The viewer is never named.
  claim if @party.participants is [only] and viewer == only.id { result is not :name }

  // No other recent participant or list goes by a third-person pronoun, in any of its forms.
  claim if result is :pronoun and not @party.includes(viewer) {
    every earlier in recent {
      not shares(earlier, @party.pronouns_for(viewer).word(@form), @party, viewer)
    }
  }

  // A pronoun only stands for the viewer, or for those who have just been mentioned.
  claim if result is :pronoun and not @party.is_only(viewer) {
    every participant in @party.participants {
      any earlier in recent { earlier.party.ids.has(participant.id) }
    }
  }

  // A group is only a bare "you" if nothing else that's recent is "you" too.
  claim if result is :pronoun and @party.includes(viewer) and not @party.is_only(viewer) {
    every earlier in recent {
      (earlier.party.ids == @party.ids or not earlier.party.includes(viewer))
        and if earlier.joined is some(joined) and joined.party.includes(viewer) {
          joined.party.ids == @party.ids and not joined.has_others
        }
    }
  }

  // A recent subject or owner isn't named again, unless their pronoun is shared.
  claim if @party.participants is [only]
      and not only.includes(viewer)
      and result is :name
      and (any earlier in recent {
        earlier.party.ids.has(only.id) and earlier.form is not :object
      }) {
    any earlier in recent { shares(earlier, only.pronouns.word(@form), @party, viewer) }
  }

  if @form is :object and @subject is some(subject) and subject.ids == @party.ids {
    return :reflexive
  }

  if @party.is_only(viewer) { return :pronoun }
  is_clear = @has_antecedent(recent) and not recent.any(earlier => @has_rival_in(earlier, viewer))
  if is_clear { :pronoun } else { :name }
}

// A reflexive isn't enough, since it can come before the name: "After adding herself, Dana left".
fn Mention.has_antecedent(self, recent: [Mention]) -> Bool {
  (@party.participants.size == 1 or recent.any(earlier => earlier.lists(@party)))
    and @party.participants.all(
      participant => recent.any(earlier => earlier.identifies(participant.id))
    )
}

fn Mention.lists(self, party: Party) -> Bool {
  @party.ids == party.ids
    or (@joined is some(joined) and not joined.has_others and joined.party.ids == party.ids)
}

fn Mention.identifies(self, id: Str) -> Bool {
  @party.ids.has(id)
    and not (@form is :object and @subject is some(subject) and subject.ids.has(id))
}

fn Mention.has_rival_in(self, earlier: Mention, viewer: Str?) -> Bool {
  if @is_rival(earlier.party, viewer) { return true }
  joined = earlier.joined else return false
  if not joined.has_others { return @is_rival(joined.party, viewer) }

  // "Dana and the admins" are "they", or else "you", and no role stands for them.
  if joined.party.includes(viewer) { return @party.includes(viewer) }
  plural_they.has(@party.pronouns_for(viewer).word(@form))
}

// Whether this mention's pronoun could be taken for the other party, or for someone listed in it.
fn Mention.is_rival(self, other: Party, viewer: Str?) -> Bool {
  if @party.includes(viewer) { return other.includes(viewer) and other.ids != @party.ids }

  word = @party.pronouns_for(viewer).word(@form)
  if other.ids != @party.ids and other.pronouns_for(viewer).has(word) { return true }
  other.participants.any(participant => {
    not @party.is_only(participant.id)
      and not participant.includes(viewer)
      and participant.pronouns.has(word)
  })
}

// Returns the subject if it's all or part of this object, as in "Dana added herself and Sam".
pub fn Mention.reflexive_part(self, viewer: Str?) -> Frozen<Party>? {
  subject = try @subject
  is_part = @party.ids.has_all(subject.ids) or (subject.is_only(viewer) and @party.includes(viewer))
  if @form is :object and is_part { subject } else { none }
}

// Whether a word that's meant for one party is also a pronoun of anyone else in an earlier mention,
// or in the series that it ends.
spec fn shares(earlier: Mention, word: Str, meant: Party, viewer: Str?) -> Bool {
  party_shares(earlier.party, word, meant, viewer)
    or (earlier.joined is some(joined)
      and if joined.has_others {
        not joined.party.includes(viewer) and goes_by(plural_they, word)
      } else {
        party_shares(joined.party, word, meant, viewer)
      })
}

// Those who are "you" to this viewer don't count.
spec fn party_shares(other: Party, word: Str, meant: Party, viewer: Str?) -> Bool {
  (other.ids != meant.ids and goes_by(other.pronouns_for(viewer), word))
    or any participant in other.participants {
      goes_by(participant.pronouns, word)
        and not participant.includes(viewer)
        and not (meant.participants is [only] and only.id == participant.id)
    }
}

spec fn goes_by(pronouns: Pronouns, word: Str) -> Bool {
  any form in Form.all { pronouns.word(form) == word }
}
