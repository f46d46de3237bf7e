// "Herself" shows that the sentence that Dana began is still going, and "her" that it has ended.
import ./people { dana, mia, sam, tell }

test "a sentence ends whatever marks and punctuation are around its full stop" {
  source = each(
    `{a:They} said {>}a virus hit.{<} Ask {a:them}`,
    `{a:They} raised ${n}K. Ask {a:them}`,
    `{a:They} chose plan B. {b:Their} boss thanked {a:them}`,
    `{a:They} left [[again.]] Ask {a:them}`,
    `{a:They} left.` + "\u{a0} " + `Ask {a:them}`,
  )

  expect tell(source, none, [dana], [sam], values: [("n", "5")]).ends_with(" her")
}

test "a sentence goes on after an abbreviation, or before a mark that has a small letter" {
  source = each(
    `{a:They} [give] Acme Inc. {b:their} number for {a:them}`,
    `{a:They} [shout] "Why?" {>b}to amuse {b:them}{<} and [blame] {a:them}`,
    `{a:They} [assign] a review (e.g. Design) to {a:them}`,
    `{a:They} [assign] “Dr. No” to {a:them}`,
    `{a:They} [assign] the U.S. Bank file to {a:them}`,
    `{a:They} [assign] the 3 p.m. Friday shift to {a:them}`,
  )

  expect tell(source, none, [dana], [sam]).ends_with(" herself")
}

test "a clause mark that touches a full stop is in the sentence that it's about" {
  expect tell(`{a:They} said {>}it broke.{<} Sorry`, none, [dana]) == "Dana said it broke. Sorry"
  expect tell(`{a:They} left.{>b} To amuse {b:them}, {b:they} sang`, none, [dana], [sam])
    == "Dana left. To amuse himself, Sam sang"
}

test "a sentence goes on after an abbreviation that something touches" {
  what = each(
    "Jan. 5–Feb. 3",
    "mid-Jan. 5",
    "non-U.S. Sales",
    "3p.m. Friday",
    "Mr./Mrs. Lee",
    "**Dr. Lee**",
  )

  source = `{b:They} [are] away. {a:They} [assign] the ` + what + ` shift to {a:them}.`
  expect tell(source, none, [dana], [mia])
    == "Mia is away. Dana assigns the {what} shift to herself."
  expect tell(source, "dana", [dana], [mia])
    == "Mia is away. You assign the {what} shift to yourself."
}

test "a verb keeps its subject across a range of dates" {
  expect tell(`{a:They} [take] the Jan. 5–Feb. 3 shift and [leave].`, none, [dana])
    == "Dana takes the Jan. 5–Feb. 3 shift and leaves."
}

test "a single letter that something touches ends a sentence, as does a mark with a capital" {
  expect tell(`{a:They} joined R&D. Ask {a:them}.`, none, [dana]) == "Dana joined R&D. Ask her."
  expect tell(`{a:They} raised $5M. Ask {a:them}.`, none, [dana]) == "Dana raised $5M. Ask her."
  expect tell(`{a:They} left in mid-Jan. {b:They} [thank] {a:them}.`, none, [dana], [sam])
    == "Dana left in mid-Jan. Sam thanks her."
}
