// The participant who fills a role, or the several who fill it together, as "Dana and Sam" do. A
// party may also have people who aren't listed, and can only be counted.
import ./grammar { Number }
import ./participant { Participant }
import ./pronouns { Pronouns, plural_they, plural_you, singular_you }

pub const max_unlisted = 1_000_000_000_000

pub type CrowdSize = Int where 1 <= it <= max_unlisted

pub type Party {
  pub readonly participants: List<Participant>,
  pub readonly ids: Set<Text>,
  // How many unlisted people it has from each role. They're in no other role, so the role's name
  // says who they are.
  pub readonly crowds: Map<Text, CrowdSize> = Map(),
  // The ids of those who are told as bodies, as they are at an `@` mark.
  pub readonly bodies: Set<Text> = Set(),
} where participants.size > 0
  claim every id: Text {
    @ids.has(id) == any participant in @participants { participant.id == id }
  }
  claim @ids.has_all(@bodies)

pub fn Party.new(first: Participant) -> Party {
  Party { participants: [first], ids: Set.of([first.id]) }
}

// Does nothing if the participant is already in the party.
pub fn Party.add(edit self, participant: Participant) {
  if @ids.has(participant.id) { return }
  @ids.add(participant.id)
  @participants.push(participant)
}

pub fn Party.add_crowd(edit self, role: Str, size: CrowdSize) { @crowds[role] = size }

// Tells as bodies those of its people who are in `marked`.
pub fn Party.add_bodies(edit self, marked: Party) {
  proved require @ids.has_all(marked.ids)

  // A crowd is quicker to copy than to add one by one.
  if @bodies.is_empty() { @bodies = marked.ids } else { @bodies.add_all(marked.ids) }
}

pub fn Party.remove_bodies(edit self, plain: Party) {
  claim every id: Text {
    @bodies.has(id) == ((old @bodies).has(id) and not plain.ids.has(id))
  }

  // Either may be a crowd, so this goes through the smaller.
  if @bodies.size <= plain.ids.size {
    @bodies.retain(id => not plain.ids.has(id))
  } else {
    for id in plain.ids { @bodies.swap_remove(id) }
  }
}

// Adds the other's people, listed or not, and makes none of them a body.
pub fn Party.add_all(edit self, other: Party) {
  claim every id: Text { @ids.has(id) == ((old @ids).has(id) or other.ids.has(id)) }
  claim every participant in @participants {
    (any kept in old @participants { identical(kept, participant) })
      or any added in other.participants { identical(added, participant) }
  }

  claim every role: Text {
    @crowds.get(role) == (other.crowds.get(role) else (old @crowds).get(role))
  }

  claim identical(@bodies, old @bodies)

  for participant in other.participants { @add(participant) }
  for role, size in other.crowds { @add_crowd(role, size) }
}

pub fn Party.is_list(self) -> Bool { @participants.size > 1 or not @crowds.is_empty() }

pub fn Party.is_only(self, id: Str?) -> Bool { not @is_list() and id == @participants[0].id }

// Whether they're the same people to this viewer, whatever their order.
// This and `includes` are inline because calling them slows a plain event.
pub inline fn Party.is_same(self, other: Party, viewer: Str?) -> Bool {
  @ids == other.ids and @crowds == other.crowds and @is_told_as_in(other, viewer)
}

// Whether a party that holds this one tells each of the viewer's groups in it the same way. To its
// members, "the team" isn't the same as "you and the rest of the team".
pub fn Party.is_told_as_in(self, whole: Party, viewer: Str?) -> Bool {
  (@bodies.is_empty() and whole.bodies.is_empty()) or @participants.all(participant => {
    @has_as_body(participant, viewer) == whole.has_as_body(participant, viewer)
  })
}

pub fn Party.holds(self, part: Party) -> Bool {
  @ids.has_all(part.ids) and part.crowds.all((role, _) => @crowds.has(role))
}

pub inline fn Party.includes(self, viewer: Str?) -> Bool {
  // At an `@` mark, only the viewer in person is "you".
  claim if @bodies.has_all(@ids) { result == (viewer is some(id) and @ids.has(id)) }

  @participants.any(participant => @stands_for(participant, viewer))
}

// Whether this participant of the party is the viewer, or a group that stands for them here.
pub fn Party.stands_for(self, participant: Participant, viewer: Str?) -> Bool {
  participant.includes(viewer) and not @has_as_body(participant, viewer)
}

// Whether this is a group of the viewer's that's told as a body. For anyone but its members, an
// `@` changes nothing.
pub fn Party.has_as_body(self, participant: Participant, viewer: Str?) -> Bool {
  not @bodies.is_empty() and participant.has_member(viewer) and @bodies.has(participant.id)
}

// The number of a verb that follows the party's names.
pub fn Party.number(self) -> Number {
  if @is_list() { :plural } else { @participants[0].number }
}

pub fn Party.pronouns_for(self, viewer: Str?) -> read Pronouns {
  claim if @includes(viewer) {
    result.subject == "you"
      and result.object == "you"
      and result.possessive == "your"
      and result.independent == "yours"
      and result.reflexive is "yourself" | "yourselves"
      and result.verb_number is :plural
  } else if @participants is [only] and @crowds.is_empty() {
    result == only.pronouns
  } else {
    result.subject == "they" and result.verb_number is :plural
  }

  if @includes(viewer) {
    return if @is_only(viewer) and @number() is :singular { singular_you } else { plural_you }
  }

  if @is_list() { plural_they } else { @participants[0].pronouns }
}
