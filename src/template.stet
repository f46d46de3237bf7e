// Works out a sentence's structure, which is the same for every cast and every viewer: the subject
// of each verb and each object, and which mentions are recent.
import ./markup { MarkupError, MarkupProblem, Role, RoleMark }
import ./series { Place, Series }
import ./steps { Step, annotate }
import ./structure
import ./verbs { Verb }

// A place where the sentence mentions a role.
pub data Slot {
  mark: RoleMark,
  // The subject of this clause, if it's marked.
  subject: Subject?,
  place: Place,
  // The index of the first slot in the sentence before this one, or else in this one.
  recent_from: Size,
}

// A series is given by its index.
pub type Subject = role(Role) | series(Size)

// A verb agrees with the slot that has this index, or else with the series that begins there.
pub type Agreement = slot(Size) | series(Size)

// A mention's Size is the index of its slot. A mark that begins or ends a clause prints nothing.
pub type Piece = text(Text) | mention(Size) | verb(Verb, Agreement) | value(Text) | nothing

// A marked-up sentence that has been checked, and can be used for any number of events.
pub type Template {
  internal pieces: List<Piece>,
  internal slots: List<Slot>,
  internal series: List<Series>,
}

// Reads markup such as `{actor:They} [share] {owner:their} folder with {guest:them}.`
pub fn Template.parse(source: Str) -> Template fails MarkupError {
  (steps, series) = annotate(markup.tokenize(source))
  assemble(steps, series)
}

fn assemble(steps: [Step], take series: List<Series>) -> Template {
  claim fails == any at in 0..steps.size { structure.is_faulty(steps, at) }
  claim if succeeds {
    result.pieces.size == steps.size
      and result.slots.size == structure.mention_count(steps)
      and result.series == series
      and every at, piece in result.pieces {
        structure.is_piece_for(piece, result.slots, steps, at)
      }
  }

  var builder = Builder {}, pieces = List<Piece>()
  for at, step in steps {
    // The builder holds just what looking back over the earlier steps would find.
    invariant builder.has_read(steps[..at])

    piece = builder.read(steps, at) catch problem { fail MarkupError { at: step.offset, problem } }
    pieces.push(piece)
  }

  Template { pieces, slots: builder.slots, series }
}

// What a clause's reflexives refer to, and what its verbs agree with.
type Clause { subject: Subject?, agreement: Agreement? }

type Builder {
  slots: List<Slot> = [],
  // The clauses of this sentence that haven't been ended. The last is the current one.
  clauses: List<Clause> = [],
  // Where each role was last a subject or an object.
  latest_slots: Map<Text, Size> = Map(),
  // The index of the first slot in this sentence, and in the one before.
  sentence_from: Size = 0,
  recent_from: Size = 0,
}

spec fn Builder.has_read(self, steps: [Step]) -> Bool {
  @slots.size == structure.mention_count(steps)
    and @sentence_from == structure.mentions_before_end(steps, 1)
    and @recent_from == structure.mentions_before_end(steps, 2)
    and (every role: Text {
      @latest_slots.get(role) == structure.latest_slot(steps, role)
    })
    and are_clauses_after(@clauses, steps)
}

// This goes two past the outermost clause, since a `{<}` is judged by the second one out.
spec fn are_clauses_after(clauses: [Clause], steps: [Step]) -> Bool {
  every depth in 0..clauses.size + 2 { is_clause_at(clauses, steps, depth) }
}

spec fn is_clause_at(clauses: [Clause], steps: [Step], depth: Int) -> Bool {
  opener = structure.opener(steps, depth)
  clause = clauses.get(clauses.size - 1 - depth) else return opener is none
  opener is not none
    and structure.is_subject(clause.subject, opener)
    and structure.is_agreement(clause.agreement, opener)
}

fn Builder.read(edit self, steps: [Step], at: Size) -> Piece {
  proved require at < steps.size and @has_read(steps[..at])
  claim fails == structure.is_faulty(steps, at)
  claim if succeeds { @has_read(steps[..at + 1]) }
  claim if succeeds { structure.is_piece_for(result, @slots, steps, at) }
  claim (old @slots).is_prefix_of(@slots)

  step = steps[at]
  piece: Piece = match step.token {
    :text(text) => {
      @end_sentences(step.sentence_ends)
      :text(text)
    }
    :value(name) => :value(name)
    :mention(mark) => :mention(@add_slot(mark, step.place))
    :verb(verb) => :verb(verb, @clauses.last()?.agreement else fail MarkupProblem.no_subject)
    :inverted_verb(verb) =>
      :verb(verb, next_subject(steps[at + 1..], @slots.size) else fail MarkupProblem.no_subject)
    :begin_clause(some(role)) => {
      agreement = @latest_slots.get(role.name).map(slot => Agreement.slot(slot))
      @clauses.push(Clause { subject: :role(role), agreement })
      :nothing
    }
    :begin_clause(none) => {
      @clauses.push(Clause { subject: none, agreement: none })
      :nothing
    }
    :end_clause => {
      if @clauses.size < 2 { fail MarkupProblem.no_earlier_subject }
      _ = @clauses.pop()
      @end_sentences(step.sentence_ends)
      :nothing
    }
  }

  prove every depth in 0..@clauses.size + 2 { is_clause_at(@clauses, steps[..at + 1], depth) }

  piece
}

fn Builder.end_sentences(edit self, count: Size) {
  if count == 0 { return }
  @clauses.clear()
  @recent_from = if count == 1 { @sentence_from } else { @slots.size }
  @sentence_from = @slots.size
}

// Returns the new slot's index.
fn Builder.add_slot(edit self, mark: RoleMark, place: Place) -> Size {
  slot = @slots.size
  if mark.form is :subject and not place.is_later {
    @clauses.push(match place.series {
      some(series) => Clause { subject: :series(series), agreement: :series(slot) }
      none => Clause { subject: :role(mark.role), agreement: :slot(slot) }
    })
  }

  if mark.form is :subject | :object { @latest_slots[mark.role.name] = slot }

  @slots.push(Slot { mark, subject: @clauses.last()?.subject, place, recent_from: @recent_from })

  slot
}

// Finds the first subject in these steps, whose first mention will have the index `first_slot`.
// Returns none if the sentence ends without one.
fn next_subject(steps: [Step], first_slot: Size) -> Agreement? {
  claim structure.is_agreement(result, structure.next_opener(steps, first_slot))
  claim (result is none) == (structure.next_opener(steps, first_slot) is none)

  var slot = first_slot
  for at, step in steps {
    invariant structure.next_opener(steps[at..], slot) == structure.next_opener(steps, first_slot)

    if step.token is :mention(mark) {
      if mark.form is :subject {
        return if step.place.series is none { :slot(slot) } else { :series(slot) }
      }

      slot += 1
    }

    if step.sentence_ends > 0 { break }
  }

  none
}
