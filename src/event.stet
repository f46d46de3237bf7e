// Fills a template's roles, and tells the result to each viewer.
import ./cast { CastError, parties_by_role }
import ./mention { Joined, Mention }
import ./participant { Participant }
import ./party { Party }
import ./rules
import ./series { Series }
import ./template { Piece, Slot, Template }
import ./wording { Phrase }

// A template with its roles filled, which can be told to any viewer.
pub type Event { pieces: List<Piece>, mentions: List<Mention>, values: Map<Text, Text> }

// The cast pairs each role with a participant. One participant may have several roles, and a role
// that's given more than once is filled by all of them together, as in "Dana and Sam". Each
// value is a name and the text to print for it, such as a title.
pub fn Event.new(template: Template, cast: [(Str, Participant)], values: [(Str, Str)] = []) -> Event
    fails CastError {
  var parties = Map<Text, Frozen<Party>>()
  for role, party in parties_by_role(cast) { parties[role] = Frozen.of(party) }

  var texts = Map<Text, Text>()
  for (name, text) in values { texts[name] = text }

  for piece in template.pieces {
    if piece is :value(name) and not texts.has(name) { fail :missing_value(name) }
  }

  joined = template.series.map(series => join(series, parties))
  mentions = template.slots.map(slot => fill(slot, parties, joined))
  Event { pieces: template.pieces, mentions, values: texts }
}

fn join(series: Series, parties: Map<Text, Frozen<Party>>) -> Joined {
  var party = Party(party_in(series.roles[0], parties).participants[0])
  for role in series.roles {
    for participant in party_in(role, parties).participants { party.add(participant) }
  }

  Joined { party: Frozen.of(party), has_others: series.has_others }
}

fn fill(slot: Slot, parties: Map<Text, Frozen<Party>>, joined: [Joined]) -> Mention {
  party = party_in(slot.mark.role, parties)
  subject = match slot.subject {
    some(:role(role)) => party_in(role, parties)
    some(:series(index)) if not joined[index].has_others => joined[index].party
    else => none
  }

  Mention(slot, party, subject, slot.ends_series.map(index => joined[index]))
}

fn party_in(role: Str, parties: Map<Text, Frozen<Party>>) -> Frozen<Party> {
  parties.get(role) else fail CastError.missing_role(role)
}

// Returns the sentence for the viewer who has this id, or with none, for a bystander.
pub fn Event.text_for(self, viewer: Str?) -> Text {
  // It's the pieces in order, and nothing else.
  claim result == told(@pieces, @values, @phrases_for(viewer))

  phrases = @phrases_for(viewer)
  var text = ""
  for at, piece in @pieces {
    invariant text == told(@pieces[..at], @values, phrases)

    match piece {
      :text(words) => text.add(words)
      :value(name) => text.add(@values.get(name) else panic("an event has all of its values"))
      :mention(slot) => text.add(phrases[slot].text)
      :verb(verb, :slot(slot)) => text.add(verb.form_for(phrases[slot].number))
      :verb(verb, :series) => text.add(verb.plural)
      :nothing => {}
    }
  }

  text
}

fn Event.phrases_for(self, viewer: Str?) -> List<Phrase> {
  claim result.size == @mentions.size
  claim every slot, mention in @mentions {
    rules.is_right(result[slot], mention, @mentions[mention.recent_from..slot], viewer)
  }

  List.filled_by(@mentions.size, slot => @phrase_at(slot, viewer))
}

fn Event.phrase_at(self, slot: Size, viewer: Str?) -> Phrase {
  claim rules.is_right(
    result,
    @mentions[slot],
    @mentions[@mentions[slot].recent_from..slot],
    viewer,
  )

  mention = @mentions[slot]
  wording.phrase(mention, mention.choose(@mentions[mention.recent_from..slot], viewer), viewer)
}

spec fn told(pieces: [Piece], values: Map<Text, Text>, phrases: [Phrase]) -> [u8] {
  last = pieces.last() else return []
  told(pieces[..pieces.size - 1], values, phrases) + printed(last, values, phrases)
}

// A verb has the number of the very phrase that's printed for its subject.
spec fn printed(piece: Piece, values: Map<Text, Text>, phrases: [Phrase]) -> [u8] {
  match piece {
    :text(words) => words.bytes
    :value(name) => if values.get(name) is some(value) { value.bytes } else { [] }
    :mention(slot) => if phrases.get(slot) is some(phrase) { phrase.text.bytes } else { [] }
    :verb(verb, :slot(slot)) if phrases.get(slot)?.number == :singular => verb.singular.bytes
    :verb(verb, _) => verb.plural.bytes
    :nothing => []
  }
}
