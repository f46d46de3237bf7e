// Fills a template's roles, and tells the result to each viewer.
import ./cast { Cast, CastError, Given, has_no_false_you, is_cast_as }
import ./counting { Limit }
import ./mention { Followed, Joined, Mention }
import ./merging { JoinedMarks, Merger }
import ./participant { Participant }
import ./rules
import ./series { Series }
import ./telling { Telling }
import ./template { Piece, Slot, Template }

// A template with its roles filled, which can be told to any viewer.
pub type Event {
  pieces: List<Piece>,
  mentions: List<Mention>,
  series: List<JoinedMarks>,
  values: Map<Text, Text>,
  limit: Limit?,
}

// The cast pairs each role with a participant. One participant may have several roles, and a role
// that's given more than once is filled by all of them together, as in "Dana and Sam". Each
// value is a name and the text to print for it, such as a title. `unlisted` gives a role a number
// of further people, as in "Dana and 48 others". They're in no other role, and none is a viewer.
// With a `limit`, a list names that many, besides the viewer, and counts the rest.
pub fn Event.new(
  template: Template,
  cast: [(Str, Participant)],
  values: [(Str, Str)] = [],
  unlisted: [(Str, Int)] = [],
  limit: Int? = none,
) -> Event fails CastError {
  spec given = Given { listed: cast, unlisted }
  claim if succeeds { result.limit.map(most => Int(most)) == limit }
  claim if succeeds {
    result.pieces == template.pieces
      and result.mentions.size == template.slots.size
      and every at, slot in template.slots {
        is_filled(result.mentions[at], slot, template.series, given)
      }
  }

  // Nobody can pass for the viewer by their pronouns.
  claim if succeeds { has_no_false_you(cast) }

  // Each series has its marks, and one mark for all of their people.
  claim if succeeds {
    result.series.size == template.series.size and every index, written in template.series {
      are_marks_of(result.series[index], written, result.pieces, result.mentions)
        and is_cast_as(result.series[index].whole.party, written.roles, given)
    }
  }

  // Of a value that's given twice, the last counts.
  claim if succeeds {
    every name: Text { result.values.get(name) == last_value(values, name) }
  }

  most_names = limit.map(most => Limit.of(most) else fail CastError.bad_limit(most))
  var roles = Cast(Given { listed: cast, unlisted })
  for slot in template.slots {
    if slot.mark.role.is_body { roles.add_bodies(slot.mark.role) }
    if slot.subject is some(:role(role)) and role.is_body { roles.add_bodies(role) }
  }

  var texts = Map<Text, Text>()
  for (name, text) in values { texts[name] = text }

  for piece in template.pieces {
    if piece is :value(name) and not texts.has(name) { fail :missing_value(name) }
  }

  joined = template.series.map(marks => join(marks, roles))
  mentions = template.slots.map(slot => fill(slot, roles, joined))
  series = List.filled_by(joined.size, index => {
    marks_of(template.series[index], joined[index], template.pieces, mentions)
  })

  Event { pieces: template.pieces, mentions, series, values: texts, limit: most_names }
}

fn join(series: Series, cast: Cast) -> Joined {
  claim if succeeds { is_joined(result, series, cast.given) }

  Joined { party: Frozen.of(cast.party_in_all(series.roles)), has_others: series.has_others }
}

fn fill(slot: Slot, cast: Cast, joined: [Joined]) -> Mention {
  claim every series: List<Series> {
    if succeeds and are_joined(joined, series, cast.given) {
      is_filled(result, slot, series, cast.given)
    }
  }

  party = cast.party_in(slot.mark.role)
  subject = match slot.subject {
    some(:role(role)) => cast.party_in(role)
    some(:series(index)) if not joined[index].has_others => joined[index].party
    else => none
  }

  follows = slot.follows_series.map(index => Followed { series: index, party: joined[index].party })
  Mention(slot, party, subject, slot.ends_series.map(index => joined[index]), follows)
}

fn marks_of(series: Series, joined: Joined, pieces: [Piece], mentions: [Mention]) -> JoinedMarks {
  claim if joined.has_others == series.has_others { are_marks_of(result, series, pieces, mentions) }
  claim identical(result.whole.party, joined.party)

  :mention(first) = pieces[series.first] else panic("a series begins with a mention")
  JoinedMarks(first, mentions[first..first + series.roles.size], joined)
}

// Returns the sentence for the viewer who has this id, or with none, for a bystander.
pub fn Event.text_for(self, viewer: Str?) -> Text {
  claim result
    == if any joined in @series { rules.are_one_mark(joined, @limit, viewer) } {
      @merged_for(viewer).mark_by_mark(viewer)
    } else {
      @mark_by_mark(viewer)
    }

  if @series.any(joined => joined.are_merged_for(@limit, viewer)) {
    return @merged_for(viewer).mark_by_mark(viewer)
  }

  @mark_by_mark(viewer)
}

// Returns the event as if its author had written one mark for each series that this viewer needs to
// be told as one.
fn Event.merged_for(self, viewer: Str?) -> Event {
  spec fates = Merger(@mentions.size, @series, @limit, viewer).fates
  claim merging.are_mentions_after(result.mentions, fates, @mentions, @series)
  claim result.pieces.size == @pieces.size and identical(result.values, @values)
  claim result.limit == @limit
  claim every at, piece in result.pieces {
    merging.is_piece_after(piece, at, fates, @pieces, @series)
  }

  merger = Merger(@mentions.size, @series, @limit, viewer)
  Event {
    pieces: merger.pieces(@pieces, @series),
    mentions: merger.mentions(@mentions, @series),
    series: [],
    values: @values,
    limit: @limit,
  }
}

// Tells each mark by itself, whatever series it's in.
fn Event.mark_by_mark(self, viewer: Str?) -> Text {
  // It's the pieces in order, and nothing else.
  claim result == told(@pieces, @values, @tellings_for(viewer))

  tellings = @tellings_for(viewer)
  var text = ""
  text.reserve(64)  // Most sentences fit, and so are never moved as they grow.
  for at, piece in @pieces {
    invariant text == told(@pieces[..at], @values, tellings)

    match piece {
      :text(words) => text.add(words)
      :value(name) => text.add(@values.get(name) else panic("an event has all of its values"))
      :mention(slot) => text.add(tellings[slot].phrase.text)
      :verb(verb, :slot(slot)) => text.add(verb.form_for(tellings[slot].phrase.number))
      :verb(verb, :series(_)) => text.add(verb.plural)
      :nothing => {}
    }
  }

  text
}

fn Event.tellings_for(self, viewer: Str?) -> List<Telling> {
  claim result.size == @mentions.size
  claim every slot, mention in @mentions {
    identical(result[slot].mention, mention)
      and rules.is_right(result[slot].phrase, mention, result[mention.recent_from..slot], viewer)
      and rules.is_remembered(result[slot], result[mention.recent_from..slot], @limit, viewer)
  }

  // Whatever the rules say, an object that includes its subject shows it by a reflexive.
  claim every slot, mention in @mentions {
    rules.shows_subject(result[slot].phrase, mention, viewer)
  }

  // Whatever the rules say, nobody but the viewer gets a pronoun before they've been named.
  claim every slot, told in result {
    every participant in told.mention.party.participants {
      if rules.introduces(told, participant.id) and viewer != participant.id {
        rules.is_named_by(result, slot, participant.id, @limit, viewer)
      }
    }
  } by {
    rules.name_comes_first(result, slot, participant.id, @limit, viewer)
  }

  var tellings = List<Telling>()
  tellings.reserve(@mentions.size)
  for mention in @mentions {
    tellings.push(Telling(mention, tellings[mention.recent_from..], @limit, viewer))
  }

  tellings
}

spec fn last_value(values: [(Str, Str)], name: Str) -> Str? {
  last = values.last() else return none
  if last.0 == name { last.1 } else { last_value(values[..values.size - 1], name) }
}

// Whether a mention is its slot, with the cast's participants in place of each role.
spec fn is_filled(mention: Mention, slot: Slot, series: [Series], cast: Given) -> Bool {
  has_subject = match slot.subject {
    some(:role(role)) => mention.subject is some(party) and is_cast_as(party, [role], cast)
    some(:series(index)) if series.get(index) is some(marks) and not marks.has_others =>
      mention.subject is some(party) and is_cast_as(party, marks.roles, cast)
    else => mention.subject is none
  }

  has_series = match slot.ends_series {
    some(index) => mention.joined is some(joined)
      and series.get(index) is some(marks)
      and is_joined(joined, marks, cast)
    none => mention.joined is none
  }

  has_followed = match slot.follows_series {
    some(index) => mention.follows is some(followed)
      and followed.series == index
      and series.get(index) is some(marks)
      and is_cast_as(followed.party, marks.roles, cast)
    none => mention.follows is none
  }

  is_cast_as(mention.party, [slot.mark.role], cast)
    and mention.form == slot.mark.form
    and mention.is_capital == slot.mark.is_capital
    and mention.recent_from == slot.recent_from
    and mention.in_series == slot.in_series
    and has_subject
    and has_series
    and has_followed
}

spec fn is_joined(joined: Joined, series: Series, cast: Given) -> Bool {
  joined.has_others == series.has_others and is_cast_as(joined.party, series.roles, cast)
}

// Whether these are a series' mentions, and the one mark for them is like the first.
spec fn are_marks_of(
  joined: JoinedMarks,
  series: Series,
  pieces: [Piece],
  mentions: [Mention],
) -> Bool {
  end = joined.first + series.roles.size
  first = mentions.get(joined.first) else return false
  last = joined.marks.last() else return false
  pieces.get(series.first) == :mention(joined.first)
    and end <= mentions.size
    and identical(joined.marks, mentions[joined.first..end])
    and joined.has_others == series.has_others
    and joined.whole.form == first.form
    and joined.whole.is_capital == first.is_capital
    and joined.whole.recent_from == first.recent_from
    and joined.whole.in_series == first.in_series
    and identical(joined.whole.subject, first.subject)
    and identical(joined.whole.follows, first.follows)
    and if series.has_others {
      identical(joined.whole.joined, last.joined)
    } else {
      joined.whole.joined is none
    }
}

spec fn are_joined(joined: [Joined], series: [Series], cast: Given) -> Bool {
  joined.size == series.size and every at, marks in series { is_joined(joined[at], marks, cast) }
}

spec fn told(pieces: [Piece], values: Map<Text, Text>, tellings: [Telling]) -> [u8] {
  last = pieces.last() else return []
  told(pieces[..pieces.size - 1], values, tellings) + printed(last, values, tellings)
}

// A verb has the number of the very phrase that's printed for its subject.
spec fn printed(piece: Piece, values: Map<Text, Text>, tellings: [Telling]) -> [u8] {
  match piece {
    :text(words) => words.bytes
    :value(name) => if values.get(name) is some(value) { value.bytes } else { [] }
    :mention(slot) => if tellings.get(slot) is some(telling) {
      telling.phrase.text.bytes
    } else {
      []
    }
    :verb(verb, :slot(slot)) if tellings.get(slot)?.phrase.number == :singular =>
      verb.singular.bytes
    :verb(verb, _) => verb.plural.bytes
    :nothing => []
  }
}
