// Splits an author's markup into plain text and marks.
import ./grammar { Form, capitalize }
import ./verbs { Verb }

pub table MarkupProblem | advice: Str {
  unclosed_mark         | "this mark isn't closed. To print a bracket, write it twice"
  stray_bracket         | "this bracket closes nothing. To print it, write it twice"
  bad_name              | "a name is one or more ASCII letters, digits or underscores"
  unknown_form          | "a role is followed by :they, :them, :their or :theirs"
  bad_verb              | "mark one word as it follows \"they\", like [share], or give both, like [share|shares]"
  no_subject            | "this verb has no subject to agree with"
  no_earlier_subject    | "this sentence has no earlier subject to go back to"
}

// `at` is the byte offset of the bracket that begins the faulty mark.
pub data MarkupError { at: Size, problem: MarkupProblem }

pub MarkupError is Shown {
  fn text(self) -> Text { "at byte {@at}: {@problem.advice}" }
}

// A role, and whether its groups are told as bodies, as they are at `{@g:them}`.
pub data Role {
  name: Text,
  is_body: Bool = false,
  // For a `{>role}`, the roles of the plain marks that its `@` is joined to. A group that's in one
  // of those too isn't a body.
  gives_way_to: List<Text> = [],
}

pub data RoleMark { role: Role, form: Form, is_capital: Bool }

pub type Token =
  | text(Text)
  | mention(RoleMark)
  | verb(Verb)
  // `[have>]` comes before its subject.
  | inverted_verb(Verb)
  | value(Text)
  // `{>role}` or `{>}` begins a clause whose subject isn't printed by a mark. The role has
  // just its name, until bodies.stet has worked out whether it goes as an `@` mark does.
  | begin_clause(Role?)
  // `{<}` goes back to the subject before.
  | end_clause

const brackets = ascii_set(`{}[]`)

// Returns each token with its byte offset. Text is never empty, and never next to other text.
pub fn tokenize(source: Str) -> List<(Size, Token)> {
  var tokens = List<(Size, Token)>(), rest = source
  while not rest.is_empty() {
    decreases rest.size

    at = source.size - rest.size
    (text, after_text) = split_text(rest)
    if text.is_empty() {
      (mark, after_mark) = split_mark(rest) catch problem { fail MarkupError { at, problem } }
      tokens.push((at, mark))
      rest = after_mark
    } else {
      tokens.push((at, :text(text)))
      rest = after_text
    }
  }

  tokens
}

// Reads up to the first bracket that isn't doubled, and returns the text and what's left.
fn split_text(source: Str) -> (Text, Str) {
  claim result.0.size + result.1.size <= source.size

  var text = "", rest = source
  while rest.find_in(brackets) is some(at) {
    if rest.get(at + 1) != rest[at] { return (text + rest[..at], rest[at..]) }
    text.add(rest[..at + 1])
    rest = rest[at + 2..]
  }

  (text + rest, "")
}

// Reads the mark at the start, and returns it and what's left.
fn split_mark(source: Str) -> (Token, Str) {
  claim if succeeds { result.1.size < source.size }

  if source.strip_prefix(`{`) is some(opened) {
    (inside, some(rest)) = opened.cut('}') else fail MarkupProblem.unclosed_mark
    return (read_braces(inside), rest)
  }

  opened = source.strip_prefix("[") else fail MarkupProblem.stray_bracket
  (inside, some(rest)) = opened.cut(']') else fail MarkupProblem.unclosed_mark
  if inside.strip_suffix(">") is some(verb) { return (:inverted_verb(read_verb(verb)), rest) }
  (:verb(read_verb(inside)), rest)
}

fn read_braces(inside: Str) -> Token {
  if inside == "<" { return :end_clause }
  if inside == ">" { return :begin_clause(none) }
  if inside.strip_prefix(">") is some(role) { return :begin_clause(Role { name: read_name(role) }) }

  (role, some(keyword)) = inside.cut(':') else return :value(read_name(inside))
  for form in Form.all {
    is_capital = keyword == capitalize(form.keyword)
    if is_capital or keyword == form.keyword {
      return :mention(RoleMark { role: read_role(role), form, is_capital })
    }
  }

  fail MarkupProblem.unknown_form
}

fn read_role(role: Str) -> Role {
  Role { name: read_name(role.trim_prefix("@")), is_body: role.starts_with("@") }
}

fn read_name(name: Str) -> Text {
  if name.is_empty() or not name.bytes.all(c => c.is_letter() or c.is_digit() or c == '_') {
    fail MarkupProblem.bad_name
  }

  name
}

fn read_verb(inside: Str) -> Verb {
  if inside.find_in(brackets) is not none { fail MarkupProblem.unclosed_mark }

  match inside.split('|').list() {
    [word] => verbs.conjugate(word) else fail MarkupProblem.bad_verb
    [plural, singular] if is_verb_form(plural) and is_verb_form(singular) => Verb {
      plural,
      singular,
    }
    else => fail MarkupProblem.bad_verb
  }
}

// A blank form would leave a hole in the sentence, and a misplaced > would be printed.
fn is_verb_form(form: Str) -> Bool { not form.is_blank() and not form.has('>') }
