// Who can have a pronoun once a list has a count.
import ./people { alex, bot, dana, five, james, mia, sam, team, tell }

const agrees = `{a:They} [like] it. {b:They} [agree].`

test "those whom a list names are mentioned, and those whom it counts aren't" {
  liked = "Dana, Sam and 3 others like it."
  expect tell(agrees, none, five, [dana], limit: 2) == "{liked} She agrees."
  expect tell(agrees, none, five, [james], limit: 2) == "{liked} James agrees."
  expect tell(agrees, none, five, five, limit: 2) == "{liked} They agree."
  expect tell(agrees, "dana", five, [mia], limit: 2)
    == "You, Sam, Mia and 2 others like it. She agrees."
  expect tell(agrees, "james", five, [mia], limit: 2)
    == "You, Dana, Sam and 2 others like it. Mia agrees."
}

test "a pronoun for a list mentions only those whom the list named, whatever its own order" {
  source = `{a:They} met. {c:They} left. {b:They} stayed.`
  same = each(five, five.reversed(), [james, mia, dana, sam, alex])
  expect tell(source, none, five, [james], same, limit: 1)
    == "Dana and 4 others met. They left. James stayed."
  expect tell(source, none, five, [dana], same, limit: 1)
    == "Dana and 4 others met. They left. She stayed."
}

test "a list doesn't mention someone whom it counts, even if they're named beside it" {
  source = `{a:They} met {b:them}. {a:They} left. {b:They} stayed.`
  expect tell(source, none, five, [james], limit: 1)
    == "Dana and 4 others met James. They left. James stayed."
}

test "a reflexive for a list mentions only those whom the list names" {
  (source, expected) = each(
    (`{a:They} [add] {c:them}. {b:They} [go].`, "Dana and 4 others add themselves. She goes."),
    (
      `{>a}To amuse {a:them}, {a:they} sang. {b:They} left.`,
      "To amuse themselves, Dana and 4 others sang. She left.",
    ),
    (
      `{a:They} and {d:they}, who {>d}[add] {d:them}, met. {b:They} left.`,
      "Dana and 4 others, who add themselves, met. She left.",
    ),
  )

  expect tell(source, none, five, [dana], five.reversed(), [mia, james], limit: 1) == expected
}

test "a reflexive doesn't earn a pronoun for someone who's then counted" {
  source = `{>b}To amuse {b:them}, {a:they} sang. {a:They} left. {c:They} stayed.`
  expect tell(source, none, five, [james, dana, sam, mia, alex], [james], limit: 1)
    == "To amuse themselves, Dana and 4 others sang. They left. James stayed."
}

test "a reflexive doesn't earn a pronoun for a list whose count hasn't been told" {
  source = `{b:They} came. {>a}To amuse {a:them}, {a:they} sang.`
  expect tell(source, none, [dana], [dana], unlisted: [("a", 2)])
    == "Dana came. To amuse themselves, Dana and 2 others sang."
}

test "someone who was only counted still has a reflexive, and is then named" {
  source = `{a:They} met. {>b}After hurting {b:them}, {b:they} left.`
  expect tell(source, none, five, [james], limit: 1)
    == "Dana and 4 others met. After hurting himself, James left."
}

test "a count goes by they, even in a list that's you" {
  source = `{a:They} met {b:them}. {b:They} [are] late.`
  four = [dana, sam, mia, james]
  expect tell(source, "dana", four, [alex], limit: 1)
    == "You, Sam and 2 others met Alex. Alex is late."
  expect tell(source, "dana", four, [alex]) == "You, Sam, Mia and James met Alex. They are late."
  expect tell(source, "mia", [mia], [team], unlisted: [("a", 1)])
    == "You and 1 other met the team. The team is late."
}

test "a count is recent for as long as its list is" {
  source = `{a:They} met. {c:They} saw {b:them}. {b:They} [are] late.`
  expect tell(source.replace("c:", "a:"), "dana", [dana], [alex], unlisted: [("a", 2)])
    == "You and 2 others met. You saw Alex. Alex is late."
  expect tell(source, "dana", [dana], [alex], [sam], unlisted: [("a", 2)])
    == "You and 2 others met. Sam saw Alex. They are late."
}

test "a list whose reflexive stands for counted people doesn't take their pronoun, or get one" {
  source = `{a:They} [add] {b:them}. {c:They} [leave].`
  added = "Dana and 3 others add themselves and you."
  four = [dana, sam, mia, james]
  expect tell(source, "alex", four, five, four, limit: 1) == "{added} They leave."
  expect tell(source, "alex", four, five, five, limit: 1) == "{added} You, Dana and 3 others leave."
}

test "a list that was only told as a body doesn't say whom its reflexive mentions" {
  source =
    `{@b:They} met. {>a}To amuse {a:them} while {c:they} sang {c:their} song, {a:they} danced.`
  (a, b) = ([dana, james, bot, team], [james, dana, bot, team])
  expect tell(source, "sam", a, b, [mia], limit: 1)
    == "James, the team and 2 others met. To amuse yourselves while Mia sang Mia's song, "
      + "you, Dana, the rest of the team and 2 others danced."
  expect tell(source, none, a, b, [mia], limit: 1)
    == "James and 3 others met. To amuse themselves while Mia sang her song, they danced."
}
