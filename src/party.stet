// The participant who fills a role, or the several who fill it together, as "Dana and Sam" do.
import ./grammar { Number }
import ./participant { Participant }
import ./pronouns { Pronouns, plural_they, plural_you, singular_you }

pub type Party {
  pub readonly participants: List<Participant>,
  // Two parties are the same if these are, whatever their order.
  pub readonly ids: Set<Text>,
} where participants.size > 0
  claim every id: Text {
    @ids.has(id) == any participant in @participants { participant.id == id }
  }

pub fn Party.new(first: Participant) -> Party {
  Party { participants: [first], ids: Set.of([first.id]) }
}

// Does nothing if the participant is already in the party.
pub fn Party.add(edit self, participant: Participant) {
  if @ids.has(participant.id) { return }
  @ids.add(participant.id)
  @participants.push(participant)
}

pub fn Party.add_all(edit self, other: Party) {
  claim every id: Text { @ids.has(id) == ((old @ids).has(id) or other.ids.has(id)) }
  claim every participant in @participants {
    (any kept in old @participants { identical(kept, participant) })
      or any added in other.participants { identical(added, participant) }
  }

  for participant in other.participants { @add(participant) }
}

pub fn Party.is_only(self, id: Str?) -> Bool {
  @participants.size == 1 and id == @participants[0].id
}

pub fn Party.includes(self, viewer: Str?) -> Bool {
  @participants.any(participant => participant.includes(viewer))
}

// The number of a verb that follows the party's names.
pub fn Party.number(self) -> Number {
  if @participants is [only] { only.number } else { :plural }
}

pub fn Party.pronouns_for(self, viewer: Str?) -> read Pronouns {
  claim if @includes(viewer) {
    result.subject == "you"
      and result.object == "you"
      and result.possessive == "your"
      and result.independent == "yours"
      and result.reflexive is "yourself" | "yourselves"
      and result.verb_number is :plural
  } else if @participants is [only] {
    result == only.pronouns
  } else {
    result.subject == "they" and result.verb_number is :plural
  }

  if @includes(viewer) {
    return if @is_only(viewer) and @number() is :singular { singular_you } else { plural_you }
  }

  if @participants.size == 1 { @participants[0].pronouns } else { plural_they }
}
