// Tries every way of putting the parts of a sentence's end together.
import unicode
import ./markup

// An abbreviation's full stop only ends a sentence before a mark that has a capital.
type Stop = no_stop | abbreviated | full

table Before | markup: Str | stop: Stop {
  word       | "left"      | :no_stop
  mention    | `{a:them}`  | :no_stop
  sentence   | "left."     | :full
  question   | `{a:them}?` | :full
  order      | "[leave]!"  | :full
  amount     | `{n}K.`     | :full
  title      | "Dr."       | :abbreviated
  initial    | "J."        | :abbreviated
  initials   | "U.S."      | :abbreviated
  example    | "E.g."      | :abbreviated
}

type Start = small | unknown | capital_mark

table After       | markup: Str | start: Start {
  small_word      | "then"      | :small
  small_mention   | `{a:their}` | :small
  small_verb      | "[wave]"    | :small
  capital_word    | "Then"      | :unknown
  value           | `{n}`       | :unknown
  capital_mention | `{a:Their}` | :capital_mark
  capital_verb    | "[Have>]"   | :capital_mark
}

table Gap  | text: Str  | can_break: Bool {
  nothing  | ""         | false
  no_break | "\u{a0}"   | false
  space    | " "        | true
  doubled  | "\u{a0} "  | true
  wide     | "\u{2003}" | true
}

fn ends_in(source: Str) -> Int {
  annotate(markup.tokenize(source), []).sum(step => step.sentence_ends)
}

test "only the last word, the gap and the next letter decide where a sentence ends" {
  (open, close) = each(("", ""), ("(", ")"), ("“", "”"), ("[[", "]]"), ("«", "»"), ("'", "'"))
  silent = each("", `{<}`, `{>a}`)
  for before in Before.all {
    for gap in Gap.all {
      for after in After.all {
        is_end = gap.can_break and match before.stop {
          :no_stop => false
          :abbreviated => after.start is :capital_mark
          :full => after.start is not :small
        }

        word = "{open}{before.markup}{close}"
        source = "So {word}{silent}{gap.text}{silent}{after.markup}"
        expect (source, ends_in(source)) == (source, if is_end { 1 } else { 0 })
      }
    }
  }
}

// README.md lists the first two rows.
const known = [
  "Mr", "Mrs", "Ms", "Mx", "Dr", "Prof", "St", "No", "vs",
  "Jan", "Feb", "Mar", "Apr", "Jun", "Jul", "Aug", "Sep", "Sept", "Oct", "Nov", "Dec",
  "U.S", "p.m", "É.U",
]

test "an abbreviation is one whatever comes before it, unless a letter touches it" (
  text: Text,
  touching: Char,
) {
  escaped = text.replace(`{`, `{{`).replace(`}`, `}}`).replace("[", "[[").replace("]", "]]")
  fronts: List<Text> = ["{touching}", "-", "–", "/", "*", ".", "3", "x", "É"]
  for front in fronts.filter(front => not `{}[]`.contains(front)) {
    start = "So {escaped}x{front}"
    is_touched = front.chars.all(unicode.is_letter)
    for stem in known {
      // The drawn text may have sentence ends of its own.
      before = ends_in("{start}{stem}")
      expect ends_in("{start}{stem}. Then") - before == if is_touched { 1 } else { 0 }
      expect ends_in("{start}{stem}. " + `{a:They}`) - before == 1
    }
  }
}

test "a mark is a letter before an abbreviation, and a value isn't" {
  stem = each("Dr", "p.m")
  expect ends_in(`{n}` + "{stem}. Then") == 0
  expect ends_in(each(`{a:them}`, "[go]") + "{stem}. Then") == 1
}

test "a single initial is only one at the start of a word" {
  expect ends_in("So {each("", "(", "“‘")}J. Then") == 0
  expect ends_in("So {each("-", "R&", "$5", "**", "Ph.")}J. Then") == 1
}
