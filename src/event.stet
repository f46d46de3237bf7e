// Fills a template's roles, and tells the result to each viewer.
import ./cast { Cast, CastError, Given, has_no_false_you, is_cast_as }
import ./filled_series { FilledSeries }
import ./listing { Limit }
import ./mention { Mention }
import ./merging { Merger }
import ./participant { Participant }
import ./party { Party }
import ./rules
import ./series { Place, Series }
import ./telling { Telling }
import ./template { Piece, Slot, Template }

// A template with its roles filled, which can be told to any viewer.
pub type Event {
  script: Script,
  series: List<FilledSeries>,
  values: Map<Text, Text>,
  limit: Limit?,
}

// What there is to tell, mark by mark.
type Script { pieces: List<Piece>, mentions: List<Mention> }

// The cast pairs each role with a participant. One participant may have several roles, and a role
// that's given more than once is filled by all of them together, as in "Dana and Sam". Each
// value is a name and the text to print for it, such as a title. `unlisted` gives a role a number
// of further people, as in "Dana and 48 others". They're in no other role, and none is a viewer.
// With a `limit`, a list names that many, besides the viewer, and counts the rest.
pub fn Event.new(
  template: Template,
  cast: [(Str, Participant)],
  values: [(Str, Str)] = [],
  unlisted: [(Str, Int)] = [],
  limit: Int? = none,
) -> Event fails CastError {
  spec given = Given { listed: cast, unlisted }
  claim if succeeds { result.limit.map(most => Int(most)) == limit }
  claim if succeeds {
    result.script.pieces == template.pieces
      and result.script.mentions.size == template.slots.size
      and every at, slot in template.slots {
        is_filled(result.script.mentions[at], slot, template.series, given)
      }
  }

  // Nobody can pass for the viewer by their pronouns.
  claim if succeeds { has_no_false_you(cast) }

  // Each series has its marks, and one mark for all of their people.
  claim if succeeds {
    result.series.size == template.series.size and every index, written in template.series {
      are_marks_of(result.series[index], written, result.script.mentions)
        and is_cast_as(result.series[index].whole.party, written.roles, given)
    }
  }

  // Of a value that's given twice, the last counts.
  claim if succeeds {
    every name: Text { result.values.get(name) == last_value(values, name) }
  }

  most_names = limit.map(most => Limit.of(most) else fail CastError.bad_limit(most))
  var roles = Cast(Given { listed: cast, unlisted })
  var texts = Map<Text, Text>()
  for (name, text) in values { texts[name] = text }

  for piece in template.pieces {
    if piece is :value(name) and not texts.has(name) { fail :missing_value(name) }
  }

  // Of several roles that are missing, one in a series is the one that's refused.
  parties = template.series.map(series => Frozen.of(roles.party_in_all(series.roles)))
  mentions = template.slots.map(slot => fill(slot, edit roles, template.series, parties))
  series = List.filled_by(parties.size, index => {
    FilledSeries(template.series[index], parties[index], mentions)
  })

  Event {
    script: Script { pieces: template.pieces, mentions },
    series,
    values: texts,
    limit: most_names,
  }
}

// `parties` has the people of each series.
fn fill(slot: Slot, edit cast: Cast, series: [Series], parties: [Frozen<Party>]) -> Mention {
  claim identical(cast.given, old cast.given)
  claim if succeeds and are_parties_of(parties, series, cast.given) {
    is_filled(result, slot, series, cast.given)
  }

  party = cast.party_in(slot.mark.role)
  subject = match slot.subject {
    some(:role(role)) => cast.party_in(role)
    some(:series(index)) if not series[index].has_others() => parties[index]
    else => none
  }

  Mention(slot, party, subject)
}

// Returns the sentence for the viewer who has this id, or with none, for a bystander.
pub fn Event.text_for(self, viewer: Str?) -> Text {
  claim result
    == if any series in @series { rules.are_one_mark(series, @limit, viewer) } {
      @tell(@merged_for(viewer), viewer)
    } else {
      @tell(@script, viewer)
    }

  if @series.any(series => series.is_one_mark_for(@limit, viewer)) {
    return @tell(@merged_for(viewer), viewer)
  }

  @tell(@script, viewer)
}

// Returns the script as if its author had written one mark for each series that this viewer needs
// to be told as one.
fn Event.merged_for(self, viewer: Str?) -> Script {
  spec fates = Merger(@script.mentions.size, @series, @limit, viewer).fates
  claim merging.are_mentions_after(result.mentions, fates, @script.mentions, @series)
  claim result.pieces.size == @script.pieces.size
  claim every at, piece in result.pieces {
    merging.is_piece_after(piece, at, fates, @script.pieces, @series)
  }

  merger = Merger(@script.mentions.size, @series, @limit, viewer)
  Script {
    pieces: merger.pieces(@script.pieces, @series),
    mentions: merger.mentions(@script.mentions, @series),
  }
}

// Tells each mark of a script by itself, whatever series it's in.
fn Event.tell(self, script: Script, viewer: Str?) -> Text {
  // It's the pieces in order, and nothing else.
  claim result == told(script.pieces, @values, @tellings_for(script.mentions, viewer))

  tellings = @tellings_for(script.mentions, viewer)
  var text = ""
  text.reserve(64)  // Most sentences fit, and so are never moved as they grow.
  for at, piece in script.pieces {
    invariant text == told(script.pieces[..at], @values, tellings)

    match piece {
      :text(words) => text.add(words)
      :value(name) => text.add(@values.get(name) else panic("an event has all of its values"))
      :mention(slot) => text.add(tellings[slot].phrase.text)
      :verb(verb, :slot(slot)) => text.add(verb.form_for(tellings[slot].phrase.number))
      :verb(verb, :series(_)) => text.add(verb.plural)
      :nothing => {}
    }
  }

  text
}

fn Event.tellings_for(self, mentions: [Mention], viewer: Str?) -> List<Telling> {
  claim result.size == mentions.size
  claim every slot, mention in mentions {
    identical(result[slot].mention, mention)
      and identical(
        result[slot].series,
        if mention.place.series is some(index) { @series.get(index) } else { none },
      )
      and rules.is_right(result[slot].phrase, mention, result[mention.recent_from..slot], viewer)
      and rules.is_remembered(result[slot], result[mention.recent_from..slot], @limit, viewer)
  }

  // Whatever the rules say, an object that includes its subject shows it by a reflexive.
  claim every slot, mention in mentions {
    rules.shows_subject(result[slot].phrase, mention, viewer)
  }

  // Whatever the rules say, nobody but the viewer gets a pronoun before they've been named.
  claim every slot, told in result {
    every participant in told.mention.party.participants {
      if rules.introduces(told, participant.id) and viewer != participant.id {
        rules.is_named_by(result, slot, participant.id, @limit, viewer)
      }
    }
  } by {
    rules.name_comes_first(result, slot, participant.id, @limit, viewer)
  }

  var tellings = List<Telling>()
  tellings.reserve(mentions.size)
  for mention in mentions {
    series: read FilledSeries? = if mention.place.series is some(index) {
      @series[index]
    } else {
      none
    }

    tellings.push(Telling(mention, series, tellings[mention.recent_from..], @limit, viewer))
  }

  tellings
}

spec fn last_value(values: [(Str, Str)], name: Str) -> Str? {
  last = values.last() else return none
  if last.0 == name { last.1 } else { last_value(values[..values.size - 1], name) }
}

// Whether a mention is its slot, with the cast's participants in place of each role.
spec fn is_filled(mention: Mention, slot: Slot, series: [Series], cast: Given) -> Bool {
  has_subject = match slot.subject {
    some(:role(role)) => mention.subject is some(party) and is_cast_as(party, [role], cast)
    some(:series(index)) if series.get(index) is some(marks) and marks.ending is :last_role =>
      mention.subject is some(party) and is_cast_as(party, marks.roles, cast)
    else => mention.subject is none
  }

  is_cast_as(mention.party, [slot.mark.role], cast)
    and mention.form == slot.mark.form
    and mention.is_capital == slot.mark.is_capital
    and mention.recent_from == slot.recent_from
    and mention.place == slot.place
    and has_subject
}

// Whether these are a series' mentions, and the one mark for them is like the first.
spec fn are_marks_of(filled: FilledSeries, series: Series, mentions: [Mention]) -> Bool {
  end = filled.first + series.roles.size
  first = mentions.get(filled.first) else return false
  last = filled.marks.last() else return false
  filled.first == series.first
    and end <= mentions.size
    and identical(filled.marks, mentions[filled.first..end])
    and filled.has_others == (series.ending is not :last_role)
    and filled.whole.form == first.form
    and filled.whole.is_capital == first.is_capital
    and filled.whole.recent_from == first.recent_from
    and identical(filled.whole.subject, first.subject)
    and filled.whole.place
      == Place { ..first.place, is_last: filled.has_others and last.place.is_last }
}

spec fn are_parties_of(parties: [Frozen<Party>], series: [Series], cast: Given) -> Bool {
  parties.size == series.size
    and every at, marks in series { is_cast_as(parties[at], marks.roles, cast) }
}

spec fn told(pieces: [Piece], values: Map<Text, Text>, tellings: [Telling]) -> [u8] {
  last = pieces.last() else return []
  told(pieces[..pieces.size - 1], values, tellings) + printed(last, values, tellings)
}

// A verb has the number of the very phrase that's printed for its subject.
spec fn printed(piece: Piece, values: Map<Text, Text>, tellings: [Telling]) -> [u8] {
  match piece {
    :text(words) => words.bytes
    :value(name) => if values.get(name) is some(value) { value.bytes } else { [] }
    :mention(slot) => if tellings.get(slot) is some(telling) {
      telling.phrase.text.bytes
    } else {
      []
    }
    :verb(verb, :slot(slot)) if tellings.get(slot)?.phrase.number == :singular =>
      verb.singular.bytes
    :verb(verb, _) => verb.plural.bytes
    :nothing => []
  }
}
