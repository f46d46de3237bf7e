// "Herself" shows that the sentence that Dana began is still going, and "her" that it has ended.
import retell { Event, Template }
import ./people { dana, mia, sam, tell }

fn told(source: Str) -> Text {
  Event(Template.parse(source), [("a", dana), ("b", sam)], [("n", "5")]).text_for(none)
}

test "a sentence ends whatever marks and punctuation are around its full stop" {
  source = each(
    `{a:They} said {>}a virus hit.{<} Ask {a:them}`,
    `{a:They} raised ${n}K. Ask {a:them}`,
    `{a:They} chose plan B. {b:Their} boss thanked {a:them}`,
    `{a:They} left [[again.]] Ask {a:them}`,
    `{a:They} left.` + "\u{a0} " + `Ask {a:them}`,
  )

  expect told(source).ends_with(" her")
}

test "a sentence goes on after an abbreviation, or before a mark that has a small letter" {
  source = each(
    `{a:They} [give] Acme Inc. {b:their} number for {a:them}`,
    `{a:They} [shout] "Why?" {>b}to amuse {b:them}{<} and [blame] {a:them}`,
    `{a:They} [assign] a review (e.g. Design) to {a:them}`,
    `{a:They} [assign] “Dr. No” to {a:them}`,
    `{a:They} [assign] the U.S. Bank file to {a:them}`,
    `{a:They} [assign] the 3 p.m. Friday shift to {a:them}`,
  )

  expect told(source).ends_with(" herself")
}

test "a clause mark that touches a full stop is in the sentence that it's about" {
  expect told(`{a:They} said {>}it broke.{<} Sorry`) == "Dana said it broke. Sorry"
  expect told(`{a:They} left.{>b} To amuse {b:them}, {b:they} sang`)
    == "Dana left. To amuse himself, Sam sang"
}

test "a sentence goes on after an abbreviation that something touches" {
  what = each(
    "Jan. 5–Feb. 3",
    "mid-Jan. 5",
    "non-U.S. Sales",
    "3p.m. Friday",
    "Mr./Mrs. Lee",
    "**Dr. Lee**",
  )

  source = `{b:They} [are] away. {a:They} [assign] the ` + what + ` shift to {a:them}.`
  expect tell(source, none, [dana], [mia])
    == "Mia is away. Dana assigns the {what} shift to herself."
  expect tell(source, "dana", [dana], [mia])
    == "Mia is away. You assign the {what} shift to yourself."
}

test "a verb keeps its subject across a range of dates" {
  expect told(`{a:They} [take] the Jan. 5–Feb. 3 shift and [leave].`)
    == "Dana takes the Jan. 5–Feb. 3 shift and leaves."
}

test "a single letter that something touches ends a sentence, as does a mark with a capital" {
  expect told(`{a:They} joined R&D. Ask {a:them}.`) == "Dana joined R&D. Ask her."
  expect told(`{a:They} raised $5M. Ask {a:them}.`) == "Dana raised $5M. Ask her."
  expect told(`{a:They} left in mid-Jan. {b:They} [thank] {a:them}.`)
    == "Dana left in mid-Jan. Sam thanks her."
}
