// An object may include its subject without being just that subject.
import ./people { dana, mia, sam, team, tell }

const amuses = `{b:They} met. {>a}To amuse {b:them}, {a:they} sang.`

test "an object that holds its subject and others is never a pronoun" {
  expect tell(`{b:They} met. {a:They} [add] {b:them}.`, none, [dana], [dana, sam])
    == "Dana and Sam met. She adds herself and Sam."
  expect tell(amuses, none, [dana], [dana, sam])
    == "Dana and Sam met. To amuse herself and Sam, she sang."
  expect tell(amuses, "sam", [dana], [dana, sam])
    == "You and Dana met. To amuse herself and you, she sang."
}

test "a group holds its subject only for a member who's that subject alone" {
  expect tell(amuses, "dana", [dana], [team])
    == "You and the rest of the team met. To amuse yourself and the rest of the team, you sang."
  expect tell(amuses, none, [dana], [team]) == "The team met. To amuse them, Dana sang."
  expect tell(amuses, "sam", [dana], [team])
    == "You and the rest of the team met. To amuse you, Dana sang."
}
