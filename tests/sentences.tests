// "Herself" shows that the sentence that Dana began is still going, and "her" that it has ended.
import retell { Event, Template }
import ./people { dana, sam }

fn told(source: Str) -> Text {
  Event(Template.parse(source), [("a", dana), ("b", sam)], [("n", "5")]).text_for(none)
}

test "a sentence ends whatever marks and punctuation are around its full stop" {
  source = each(
    `{a:They} said {>}a virus hit.{<} Ask {a:them}`,
    `{a:They} raised ${n}K. Ask {a:them}`,
    `{a:They} chose plan B. {b:Their} boss thanked {a:them}`,
    `{a:They} left [[again.]] Ask {a:them}`,
    `{a:They} left.` + "\u{a0} " + `Ask {a:them}`,
  )

  expect told(source).ends_with(" her")
}

test "a sentence goes on after an abbreviation, or before a mark that has a small letter" {
  source = each(
    `{a:They} [give] Acme Inc. {b:their} number for {a:them}`,
    `{a:They} [shout] "Why?" {>b}to amuse {b:them}{<} and [blame] {a:them}`,
    `{a:They} [assign] a review (e.g. Design) to {a:them}`,
    `{a:They} [assign] “Dr. No” to {a:them}`,
    `{a:They} [assign] the U.S. Bank file to {a:them}`,
    `{a:They} [assign] the 3 p.m. Friday shift to {a:them}`,
  )

  expect told(source).ends_with(" herself")
}

test "a clause mark that touches a full stop is in the sentence that it's about" {
  expect told(`{a:They} said {>}it broke.{<} Sorry`) == "Dana said it broke. Sorry"
  expect told(`{a:They} left.{>b} To amuse {b:them}, {b:they} sang`)
    == "Dana left. To amuse himself, Sam sang"
}
