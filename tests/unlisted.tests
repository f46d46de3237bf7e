// A feed may keep only the latest few likers, and a total.
import retell { CastError }
import ./people { alex, dana, sam, team, tell }

const likes = `{a:They} [like] it.`
const adds = `{a:They} [add] {b:them}.`

test "unlisted people make a role a list, and are counted" {
  expect tell(likes, none, [dana], unlisted: [("a", 1)]) == "Dana and 1 other like it."
  expect tell(likes, "dana", [dana], unlisted: [("a", 1)]) == "You and 1 other like it."
  expect tell(likes, none, [dana], unlisted: [("a", 0)]) == "Dana likes it."
  expect tell(likes, "sam", [team, alex], unlisted: [("a", 12_402)])
    == "You, the rest of the team, Alex and 12,402 others like it."
}

test "a count takes the ending that a last name would" {
  source = each(`It is {a:their}`, `It is {a:theirs}`)
  expect tell(source, none, [dana], unlisted: [("a", 1)]) == "It is Dana and 1 other's"
  expect tell(source, none, [dana, sam], unlisted: [("a", 3)]) == "It is Dana, Sam and 3 others'"
  expect tell(source, "sam", [dana, sam], unlisted: [("a", 3)]).ends_with(", Dana's and 3 others'")
}

test "unlisted people are the same at every mark of their role, and are in no other" {
  expect tell(adds, none, [dana], [dana], unlisted: [("b", 2)]) == "Dana adds herself and 2 others."
  expect tell(adds, none, [dana], [dana], unlisted: [("a", 2), ("b", 2)])
    == "Dana and 2 others add Dana and 2 others."
  expect tell(adds, none, [dana], [dana], unlisted: [("a", 2)]) == "Dana and 2 others add her."
  expect tell(adds, "dana", [dana], [team], unlisted: [("a", 2)])
    == "You and 2 others add you and the rest of the team."

  again = `{a:They} [add] {a:them}. {a:They} [go].`
  expect tell(again, "dana", [dana], unlisted: [("a", 2)])
    == "You and 2 others add yourselves. You go."
  expect tell(again, none, [dana], unlisted: [("a", 2)])
    == "Dana and 2 others add themselves. They go."
}

test "a reflexive stands for its subject's unlisted people, and the rest are counted" {
  source = `{a:They} [add] {b:them} and {a:them}.`
  expect tell(source, none, [dana], [dana], unlisted: [("a", 2), ("b", 3)])
    == "Dana and 2 others add themselves and 3 others."
}

test "of a role's number that's given twice, the last counts" {
  first = each(0, 7, -1)
  expect tell(likes, none, [dana], unlisted: [("a", first), ("a", 2)])
    == "Dana and 2 others like it."
  expect tell(likes, none, [dana], unlisted: [("a", first), ("b", 3), ("a", 0), ("b", 0)])
    == "Dana likes it."
}

test "a number is from 0 to a trillion" {
  expect tell(likes, none, [dana], unlisted: [("a", 1_000_000_000_000)])
    == "Dana and 1,000,000,000,000 others like it."

  number = each(-1, 1_000_000_000_001, Int.min_value(), Int.max_value())
  expect tell(likes, none, [dana], unlisted: [("a", number)]) fails :bad_unlisted("a")
  expect "{CastError.bad_unlisted("a")}"
    == "the number of unlisted people in the role a isn't from 0 to 1,000,000,000,000"
}

test "unlisted people need someone listed in their role, even an unused one" {
  expect tell(likes, none, [], unlisted: [("a", 3)]) fails :nobody_listed("a")
  expect tell(likes, none, [dana], unlisted: [("b", 3)]) fails :nobody_listed("b")
}
