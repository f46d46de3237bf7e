// Works out a sentence's structure, which is the same for every cast and every viewer: the subject
// of each verb and each object, and which mentions are recent.
import ./markup { MarkupError, MarkupProblem, RoleMark }
import ./series { Series, find_all }
import ./steps { Step, annotate }
import ./verbs { Verb }

// A place where the sentence mentions a role.
pub data Slot {
  mark: RoleMark,
  // The subject of this clause, if it's marked.
  subject: Subject?,
  // The index of the series whose last mark this is.
  ends_series: Size?,
  // The index of the first slot in the sentence before this one, or else in this one.
  recent_from: Size,
}

// A series is given by its index.
pub type Subject = role(Text) | series(Size)

// A verb agrees with the slot that has this index, or else with a series, which is plural.
pub type Agreement = slot(Size) | series

// A mention's Size is the index of its slot.
pub type Piece = text(Text) | mention(Size) | verb(Verb, Agreement) | value(Text)

// A marked-up sentence that has been checked, and can be used for any number of events.
pub type Template {
  internal pieces: List<Piece>,
  internal slots: List<Slot>,
  internal series: List<Series>,
}

// Reads markup such as `{actor:They} [share] {owner:their} folder with {guest:them}.`
pub fn Template.parse(source: Str) -> Template fails MarkupError {
  located = markup.tokenize(source)
  tokens = located.map(((_, token)) => token)
  series = find_all(tokens)
  steps = annotate(tokens, series)

  var builder = Builder {}
  for index, step in steps {
    builder.add(step, steps[index + 1..]) catch problem {
      fail MarkupError { at: located[index].0, problem }
    }
  }

  Template { pieces: builder.pieces, slots: builder.slots, series }
}

// What a clause's reflexives refer to, and what its verbs agree with.
type Clause { subject: Subject?, agreement: Agreement? }

type Builder {
  pieces: List<Piece> = [],
  slots: List<Slot> = [],
  // The clauses of this sentence that haven't been ended. The last is the current one.
  clauses: List<Clause> = [],
  // Where each role was last a subject or an object.
  latest_slots: Map<Text, Size> = Map(),
  // The index of the first slot in this sentence, and in the one before.
  sentence_from: Size = 0,
  recent_from: Size = 0,
}

fn Builder.add(edit self, step: Step, after: [Step]) {
  match step.token {
    :text(text) => @add_text(text, step.sentence_ends)
    :value(name) => @pieces.push(:value(name))
    :mention(mark) => @add_mention(mark, step)
    :verb(verb) => {
      agreement = @clauses.last()?.agreement else fail MarkupProblem.no_subject
      @pieces.push(:verb(verb, agreement))
    }
    :inverted_verb(verb) => {
      agreement = next_subject(after, @slots.size) else fail MarkupProblem.no_subject
      @pieces.push(:verb(verb, agreement))
    }
    :begin_clause(some(role)) => {
      agreement = @latest_slots.get(role).map(slot => Agreement.slot(slot))
      @clauses.push(Clause { subject: :role(role), agreement })
    }
    :begin_clause(none) => @clauses.push(Clause { subject: none, agreement: none })
    :end_clause => {
      if @clauses.size < 2 { fail MarkupProblem.no_earlier_subject }
      _ = @clauses.pop()
    }
  }
}

fn Builder.add_text(edit self, text: Str, sentence_ends: Size) {
  @pieces.push(:text(text))
  for _ in 0..sentence_ends {
    @clauses.clear()
    @recent_from = @sentence_from
    @sentence_from = @slots.size
  }
}

fn Builder.add_mention(edit self, mark: RoleMark, step: Step) {
  slot = @slots.size
  if mark.form is :subject {
    match step.place {
      :alone => @clauses.push(Clause { subject: :role(mark.role), agreement: :slot(slot) })
      :first_in(series) => @clauses.push(Clause { subject: :series(series), agreement: :series })
      :later => {}
    }
  }

  if mark.form is :subject | :object { @latest_slots[mark.role] = slot }

  @pieces.push(:mention(slot))
  @slots.push(Slot {
    mark,
    subject: @clauses.last()?.subject,
    ends_series: step.ends_series,
    recent_from: @recent_from,
  })
}

// Finds the first subject in these steps, whose first mention will have the index `first_slot`.
// Returns none if the sentence ends without one.
fn next_subject(steps: [Step], first_slot: Size) -> Agreement? {
  var slot = first_slot
  for step in steps {
    if step.token is :mention(mark) {
      if mark.form is :subject {
        return if step.place is :alone { :slot(slot) } else { :series }
      }

      slot += 1
    }

    if step.sentence_ends > 0 { break }
  }

  none
}
