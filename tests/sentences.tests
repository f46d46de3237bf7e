// Where a sentence ends, as a reader sees it and then as the package counts it.
import unicode
import /src/markup
import /src/steps
import ./people { dana, mia, sam, tell }

// "Herself" shows that the sentence that Dana began is still going, and "her" that it has ended.
test "a sentence ends whatever marks and punctuation are around its full stop" {
  source = each(
    `{a:They} said {>}a virus hit.{<} Ask {a:them}`,
    `{a:They} raised ${n}K. Ask {a:them}`,
    `{a:They} chose plan B. {b:Their} boss thanked {a:them}`,
    `{a:They} left [[again.]] Ask {a:them}`,
    `{a:They} left.` + "\u{a0} " + `Ask {a:them}`,
  )

  expect tell(source, none, [dana], [sam], values: [("n", "5")]).ends_with(" her")
}

test "a sentence goes on after an abbreviation, or before a mark that has a small letter" {
  source = each(
    `{a:They} [give] Acme Inc. {b:their} number for {a:them}`,
    `{a:They} [shout] "Why?" {>b}to amuse {b:them}{<} and [blame] {a:them}`,
    `{a:They} [assign] a review (e.g. Design) to {a:them}`,
    `{a:They} [assign] “Dr. No” to {a:them}`,
    `{a:They} [assign] the U.S. Bank file to {a:them}`,
    `{a:They} [assign] the 3 p.m. Friday shift to {a:them}`,
  )

  expect tell(source, none, [dana], [sam]).ends_with(" herself")
}

test "a clause mark that touches a full stop is in the sentence that it's about" {
  expect tell(`{a:They} said {>}it broke.{<} Sorry`, none, [dana]) == "Dana said it broke. Sorry"
  expect tell(`{a:They} left.{>b} To amuse {b:them}, {b:they} sang`, none, [dana], [sam])
    == "Dana left. To amuse himself, Sam sang"
}

test "a sentence goes on after an abbreviation that something touches" {
  what = each(
    "Jan. 5–Feb. 3",
    "mid-Jan. 5",
    "non-U.S. Sales",
    "3p.m. Friday",
    "Mr./Mrs. Lee",
    "**Dr. Lee**",
  )

  source = `{b:They} [are] away. {a:They} [assign] the ` + what + ` shift to {a:them}.`
  expect tell(source, none, [dana], [mia])
    == "Mia is away. Dana assigns the {what} shift to herself."
  expect tell(source, "dana", [dana], [mia])
    == "Mia is away. You assign the {what} shift to yourself."
}

test "a verb keeps its subject across a range of dates" {
  expect tell(`{a:They} [take] the Jan. 5–Feb. 3 shift and [leave].`, none, [dana])
    == "Dana takes the Jan. 5–Feb. 3 shift and leaves."
}

test "a single letter that something touches ends a sentence, as does a mark with a capital" {
  expect tell(`{a:They} joined R&D. Ask {a:them}.`, none, [dana]) == "Dana joined R&D. Ask her."
  expect tell(`{a:They} raised $5M. Ask {a:them}.`, none, [dana]) == "Dana raised $5M. Ask her."
  expect tell(`{a:They} left in mid-Jan. {b:They} [thank] {a:them}.`, none, [dana], [sam])
    == "Dana left in mid-Jan. Sam thanks her."
}

fn ends_in(source: Str) -> Int {
  steps.annotate(markup.tokenize(source)).0.sum(step => step.sentence_ends)
}

expect ends_in(each(". ", "!\n", " it. Then ", ` "Why?" `, " “Go.” ", " notes.txt. 3 people ")) == 1

expect ends_in(" left. It rained! (Hard.) Then ") == 3
expect ends_in(each("", ".", " Dr. ", " J. Smith ", " on Jan. 5 ", ` "Hi!" to `, " v1.2 ")) == 0
expect ends_in(each(" ‘Go.’ ", " on line 5. ", " in column x. ")) == 1

expect ends_in(" {each("Mr", "Mrs", "Ms", "Mx", "Prof", "St", "vs", "e.g", "Sept", "Dec")}. ") == 0

// An abbreviation's full stop only ends a sentence before a mark that has a capital.
type Stop = no_stop | abbreviated | full

table Before | markup: Str | stop: Stop {
  word       | "left"      | :no_stop
  mention    | `{a:them}`  | :no_stop
  sentence   | "left."     | :full
  question   | `{a:them}?` | :full
  order      | "[leave]!"  | :full
  amount     | `{n}K.`     | :full
  title      | "Dr."       | :abbreviated
  initial    | "J."        | :abbreviated
  initials   | "U.S."      | :abbreviated
  example    | "E.g."      | :abbreviated
}

type Start = small | unknown | capital_mark

table After       | markup: Str | start: Start {
  small_word      | "then"      | :small
  small_mention   | `{a:their}` | :small
  small_verb      | "[wave]"    | :small
  capital_word    | "Then"      | :unknown
  value           | `{n}`       | :unknown
  capital_mention | `{a:Their}` | :capital_mark
  capital_verb    | "[Have>]"   | :capital_mark
}

table Gap  | text: Str  | can_break: Bool {
  nothing  | ""         | false
  no_break | "\u{a0}"   | false
  space    | " "        | true
  doubled  | "\u{a0} "  | true
  wide     | "\u{2003}" | true
}

test "only the last word, the gap and the next letter decide where a sentence ends" {
  (open, close) = each(("", ""), ("(", ")"), ("“", "”"), ("[[", "]]"), ("«", "»"), ("'", "'"))
  silent = each("", `{<}`, `{>a}`)
  for before in Before.all {
    for gap in Gap.all {
      for after in After.all {
        is_end = gap.can_break and match before.stop {
          :no_stop => false
          :abbreviated => after.start is :capital_mark
          :full => after.start is not :small
        }

        word = "{open}{before.markup}{close}"
        source = "So {word}{silent}{gap.text}{silent}{after.markup}"
        expect (source, ends_in(source)) == (source, if is_end { 1 } else { 0 })
      }
    }
  }
}

// README.md lists the first row, and NOTES.md the second.
const known = [
  "Mr", "Mrs", "Ms", "Mx", "Dr", "Prof", "St", "No", "vs",
  "Jan", "Feb", "Mar", "Apr", "Jun", "Jul", "Aug", "Sep", "Sept", "Oct", "Nov", "Dec",
  "U.S", "p.m", "É.U",
]

test "an abbreviation is one whatever comes before it, unless a letter touches it" (
  text: Text,
  touching: Char,
) {
  escaped = text.replace(`{`, `{{`).replace(`}`, `}}`).replace("[", "[[").replace("]", "]]")
  fronts: List<Text> = ["{touching}", "-", "–", "/", "*", ".", "3", "x", "É"]
  for front in fronts.filter(front => not `{}[]`.contains(front)) {
    start = "So {escaped}x{front}"
    is_touched = front.chars.all(unicode.is_letter)
    for stem in known {
      // The drawn text may have sentence ends of its own.
      before = ends_in("{start}{stem}")
      expect ends_in("{start}{stem}. Then") - before == if is_touched { 1 } else { 0 }
      expect ends_in("{start}{stem}. " + `{a:They}`) - before == 1
    }
  }
}

test "a mark is a letter before an abbreviation, and a value isn't" {
  stem = each("Dr", "p.m")
  expect ends_in(`{n}` + "{stem}. Then") == 0
  expect ends_in(each(`{a:them}`, "[go]") + "{stem}. Then") == 1
}

test "a single initial is only one at the start of a word" {
  expect ends_in("So {each("", "(", "“‘")}J. Then") == 0
  expect ends_in("So {each("-", "R&", "$5", "**", "Ph.")}J. Then") == 1
}
