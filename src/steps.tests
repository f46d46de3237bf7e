// Tries every way of putting the parts of a sentence's end together.
import ./markup

// An abbreviation's full stop only ends a sentence before a mark that has a capital.
type Stop = no_stop | abbreviated | full

table Before | markup: Str | stop: Stop {
  word       | "left"      | :no_stop
  mention    | `{a:them}`  | :no_stop
  sentence   | "left."     | :full
  question   | `{a:them}?` | :full
  order      | "[leave]!"  | :full
  amount     | `{n}K.`     | :full
  title      | "Dr."       | :abbreviated
  initial    | "J."        | :abbreviated
  initials   | "U.S."      | :abbreviated
  example    | "E.g."      | :abbreviated
}

type Start = small | unknown | capital_mark

table After       | markup: Str | start: Start {
  small_word      | "then"      | :small
  small_mention   | `{a:their}` | :small
  small_verb      | "[wave]"    | :small
  capital_word    | "Then"      | :unknown
  value           | `{n}`       | :unknown
  capital_mention | `{a:Their}` | :capital_mark
  capital_verb    | "[Have>]"   | :capital_mark
}

table Gap  | text: Str  | can_break: Bool {
  nothing  | ""         | false
  no_break | "\u{a0}"   | false
  space    | " "        | true
  doubled  | "\u{a0} "  | true
  wide     | "\u{2003}" | true
}

fn ends_in(source: Str) -> Int {
  annotate(markup.tokenize(source), []).sum(step => step.sentence_ends)
}

test "only the last word, the gap and the next letter decide where a sentence ends" {
  (open, close) = each(("", ""), ("(", ")"), ("“", "”"), ("[[", "]]"), ("«", "»"), ("'", "'"))
  silent = each("", `{<}`, `{>a}`)
  for before in Before.all {
    for gap in Gap.all {
      for after in After.all {
        is_end = gap.can_break and match before.stop {
          :no_stop => false
          :abbreviated => after.start is :capital_mark
          :full => after.start is not :small
        }

        word = "{open}{before.markup}{close}"
        source = "So {word}{silent}{gap.text}{silent}{after.markup}"
        expect (source, ends_in(source)) == (source, if is_end { 1 } else { 0 })
      }
    }
  }
}
