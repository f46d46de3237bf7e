// A limit on the names in a list leaves the others to a count.
import retell { CastError }
import ./people { admins, alex, dana, fans, five, james, mia, sam, team, tell }

const likes = `{a:They} [like] it.`
const adds = `{a:They} [add] {b:them}.`

test "a list is named up to the limit, which you don't use up" {
  expect tell(likes, none, five, limit: 2) == "Dana, Sam and 3 others like it."
  expect tell(likes, "alex", five, limit: 2) == "You, Dana, Sam and 2 others like it."
  expect tell(likes, "dana", five, limit: 2) == "You, Sam, Mia and 2 others like it."
}

test "one listed participant is named, and not counted" {
  expect tell(likes, none, five, limit: 3) == "Dana, Sam, Mia and 2 others like it."
  expect tell(likes, "alex", five, limit: 3) == "You, Dana, Sam, Mia and James like it."
  expect tell(likes, none, five, limit: each(4, 5, Int.max_value()))
    == "Dana, Sam, Mia, James and Alex like it."
}

test "a group counts as one, unless it's the viewer's" {
  likers = [mia, james, alex, team]
  expect tell(likes, none, likers, limit: 1) == "Mia and 3 others like it."
  expect tell(likes, "sam", likers, limit: 1)
    == "You, Mia, the rest of the team and 2 others like it."
  expect tell(likes, "sam", [admins] + likers, limit: 1)
    == "You, the rest of the admins, Mia, the rest of the team and 2 others like it."
}

test "unlisted people are added to those who are left over" {
  expect tell(likes, none, [dana, sam], unlisted: [("a", 12_402)], limit: 1)
    == "Dana and 12,403 others like it."
  expect tell(likes, "sam", [dana, sam], unlisted: [("a", 12_402)], limit: 1)
    == "You, Dana and 12,402 others like it."
}

test "a possessive with a limit" {
  source = `It is {a:their} turn.`
  expect tell(source, none, five, limit: 2) == "It is Dana, Sam and 3 others' turn."
  expect tell(source, "alex", five, limit: 2) == "It is your, Dana's, Sam's and 2 others' turn."
}

test "a reflexive is always shown, and doesn't use up the limit" {
  expect tell(adds, none, [alex], five, limit: 1) == "Alex adds themself, Dana and 3 others."
  expect tell(adds, "james", [alex], five, limit: 1)
    == "Alex adds themself, you, Dana and 2 others."
  expect tell(adds, none, five, five, limit: 1) == "Dana and 4 others add themselves."
  expect tell(adds, none, [dana, sam, mia], five, limit: 1)
    == "Dana and 2 others add themselves, James and Alex."
}

test "a limit below 1 is refused" {
  limit = each(0, -1, Int.min_value())
  expect tell(likes, none, five, limit: limit) fails CastError.bad_limit(limit)
}

test "a large crowd is told briefly" {
  source = `{>a}To amuse {a:them}, {a:they} sang {a:their} song.`
  expect tell(source, "49999", fans(), limit: 1)
    == "To amuse yourselves, you, Fan 0 and 49,998 others sang your song."
}
