// The participant who fills a role, or the several who fill it together, as "Dana and Sam" do.
import ./participant { Participant }

pub type Party {
  pub readonly participants: List<Participant>,
  // Two parties are the same if these are, whatever their order.
  pub readonly ids: Set<Text>,
} where participants.size > 0

pub fn Party.new(first: Participant) -> Party {
  Party { participants: [first], ids: Set.of([first.id]) }
}

// Does nothing if the participant is already in the party.
pub fn Party.add(edit self, participant: Participant) {
  if @ids.has(participant.id) { return }
  @ids.add(participant.id)
  @participants.push(participant)
}
