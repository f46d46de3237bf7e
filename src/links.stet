// Reads the author's words between one mark and the next, for whatever may join or pair them.
import unicode
import ./grammar { Form }
import ./markup { Role, RoleMark, Token }
import ./sentences { ends_in_abbreviation }

// A mention's mark, and what comes straight after it.
pub data Mark {
  role: read Role,
  form: Form,
  link: Link? = none,
  // The text up to the next mention, if there's nothing else between them.
  gap: Str? = none,
}

// A comma, an "and" or both.
pub data Link { has_comma: Bool, has_and: Bool, leads_to: Next }

// A value counts as words, and a verb or a clause mark as a clause.
pub type Next = mark(Form) | words | clause | nothing

// Returns one for each mention, so a mark's index is that of its slot.
pub fn marks_in(tokens: [Token]) -> List<Mark> {
  var marks = List<Mark>()
  for at, token in tokens {
    if token is :mention(written) { marks.push(read_mark(written, tokens[at + 1..])) }
  }

  marks
}

fn read_mark(written: RoleMark, after: [Token]) -> Mark {
  mark = Mark { role: written.role, form: written.form }
  [:text(text), ..] = after else return mark

  // Text is never next to other text, so this token has all the words up to the next mark.
  next = kind_of(after.get(1))
  Mark { ..mark, link: read_link(text, next), gap: if next is :mark(_) { text } else { none } }
}

fn kind_of(token: read Token?) -> Next {
  match token {
    some(:mention(mark)) => :mark(mark.form)
    some(:text(_) | :value(_)) => :words
    some(:verb(_) | :inverted_verb(_) | :begin_clause(_) | :end_clause) => :clause
    none => :nothing
  }
}

// Reads the link that some text begins with. `next` is what comes after the text.
fn read_link(text: Str, next: Next) -> Link? {
  trimmed = unicode.trim(text)
  has_comma = trimmed.starts_with(",")
  words = unicode.words(trimmed.trim_prefix(","))
  [word, ..] = words else {
    return if has_comma { Link { has_comma, has_and: false, leads_to: next } } else { none }
  }

  if not (word.equals_no_case_ascii("and") or word == "&") { return none }
  Link { has_comma, has_and: true, leads_to: if words.size > 1 { :words } else { next } }
}

pub fn Mark.has_and(self) -> Bool { @link is some(link) and link.has_and }

// Returns the word between this mark and the next, if it has only spaces around it.
pub fn Mark.pairing_word(self) -> Str? {
  [word] = unicode.words(try @gap) else return none

  // The full stop of "vs." is part of the word.
  bare = if word.strip_suffix(".") is some(stem) and ends_in_abbreviation(stem) {
    stem
  } else {
    word
  }

  if unicode.trim_where(bare, unicode.is_punctuation_or_symbol) == bare { word } else { none }
}
