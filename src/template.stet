// Works out a sentence's structure, which is the same for every cast and every viewer: the subject
// of each verb and each object, and which mentions are recent.
import ./markup { MarkupError, MarkupProblem, RoleMark, Token }
import ./sentences
import ./verbs { Verb }

// A place where the sentence mentions a role.
pub data Slot {
  mark: RoleMark,
  // The role that's the subject of this clause, if one is.
  subject_role: Text?,
  // Whether this is just part of a subject, whose verb is then plural: "Dana and her team share".
  is_joined: Bool,
  // The index of the first slot in the sentence before this one, or else in this one.
  recent_from: Size,
}

// Each Size is the index of a slot. A verb's is the one that it agrees with.
pub type Piece = text(Text) | mention(Size) | verb(Verb, Size) | value(Text)

// A marked-up sentence that has been checked, and can be used for any number of events.
pub type Template { internal pieces: List<Piece>, internal slots: List<Slot> }

// Reads markup such as `{actor:They} [share] {owner:their} folder with {guest:them}.`
pub fn Template.parse(source: Str) -> Template fails MarkupError {
  located = markup.tokenize(source)
  tokens = located.map(((_, token)) => token)
  var builder = Builder {}
  for index, (at, token) in located {
    builder.add(tokens[..index], token, tokens[index + 1..]) catch problem {
      fail MarkupError { at, problem }
    }
  }

  Template { pieces: builder.pieces, slots: builder.slots }
}

// The role that a clause's reflexives refer to, and the slot that its verbs agree with.
type Clause { role: Text?, slot: Size? }

type Builder {
  pieces: List<Piece> = [],
  slots: List<Slot> = [],
  // The clauses of this sentence that haven't been ended. The last is the current one.
  clauses: List<Clause> = [],
  // Where each role was last a subject or an object.
  latest_slots: Map<Text, Size> = Map(),
  // The index of the first slot in this sentence, and in the one before.
  sentence_from: Size = 0,
  recent_from: Size = 0,
}

fn Builder.add(edit self, before: [Token], token: Token, after: [Token]) {
  match token {
    :text(text) => @add_text(text)
    :value(name) => @pieces.push(:value(name))
    :mention(mark) => @add_mention(mark, mark.form is :subject and is_joined_by_and(before, after))
    :verb(verb) => {
      slot = @clauses.last()?.slot else fail MarkupProblem.no_subject
      @pieces.push(:verb(verb, slot))
    }
    :inverted_verb(verb) => {
      skipped = mentions_before_subject(after) else fail MarkupProblem.no_subject
      @pieces.push(:verb(verb, @slots.size + skipped))
    }
    :begin_clause(some(role)) => @clauses.push(Clause { role, slot: @latest_slots.get(role) })
    :begin_clause(none) => @clauses.push(Clause { role: none, slot: none })
    :end_clause => {
      if @clauses.size < 2 { fail MarkupProblem.no_earlier_subject }
      _ = @clauses.pop()
    }
  }
}

fn Builder.add_text(edit self, text: Str) {
  @pieces.push(:text(text))
  for _ in 0..sentences.count_ends(text) {
    @clauses.clear()
    @recent_from = @sentence_from
    @sentence_from = @slots.size
  }
}

fn Builder.add_mention(edit self, mark: RoleMark, is_joined: Bool) {
  slot = @slots.size
  if mark.form is :subject {
    @clauses.push(Clause { role: if is_joined { none } else { mark.role }, slot })
  }

  if mark.form is :subject | :object { @latest_slots[mark.role] = slot }

  @pieces.push(:mention(slot))
  @slots.push(Slot {
    mark,
    is_joined,
    subject_role: @clauses.last()?.role,
    recent_from: @recent_from,
  })
}

// Counts the mentions before the next subject. Returns none if the sentence ends without one.
fn mentions_before_subject(tokens: [Token]) -> Size? {
  for at, token in tokens {
    if is_subject(token) { return tokens[..at].count(earlier => earlier is :mention(_)) }
    if token is :text(text) and sentences.count_ends(text) > 0 { break }
  }

  none
}

fn is_subject(token: Token) -> Bool { token is :mention(mark) and mark.form is :subject }

// Judges a subject by the tokens on either side of it.
fn is_joined_by_and(before: [Token], after: [Token]) -> Bool {
  if after is [:text(text), ..] and text.words().first() == "and" { return true }
  [.., previous, :text(between)] = before else return false
  if not is_subject(previous) { return false }

  match between.words().list() {
    ["and"] => true
    // Unless it ends a list, a comma joins two clauses: "So did Dana, and Sam knows".
    [",", "and"] => before is [.., :text(text), _, _] and text.trim() == ","
    else => false
  }
}
