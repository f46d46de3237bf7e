// An object may include its subject without being just that subject.
import ./people { dana, mia, sam, team, tell }

test "joined objects that hold the subject between them are one reflexive" {
  expect tell(`{c:They} [add] {a:them} and {b:them}.`, "dana", [dana], [sam], [dana, sam])
    == "You and Sam add yourselves."

  source = `{c:They} [add] {a:them}, {b:them} and {d:them}.`
  expect tell(source, none, [dana], [sam], [dana, sam], [mia])
    == "Dana and Sam add themselves and Mia."
  expect tell(source, "dana", [dana], [sam], [dana, sam], [mia])
    == "You and Sam add yourselves and Mia."

  expect tell(
    `{a:They} & {b:they} [add] {b:them}, {a:them} and {a:their} team.`,
    none,
    [dana],
    [sam],
  ) == "Dana & Sam add themselves and her team."
}

test "joined objects keep their order if one of them holds the subject, or they lack some of it" {
  source = `{c:They} [add] {a:them}, {b:them} and {d:them}.`
  expect tell(source, none, [dana], [sam], [sam], [mia]) == "Sam adds Dana, himself and Mia."
  expect tell(`{c:They} [add] {a:them} & {b:them}.`, none, [sam], [mia], [dana, sam])
    == "Dana and Sam add him & Mia."
}

test "joined possessives that hold the subject stay apart" {
  expect tell(`{c:They} [merge] {a:their} and {b:their} drafts.`, none, [dana], [sam], [dana, sam])
    == "Dana and Sam merge her and his drafts."
}

const amuses = `{b:They} met. {>a}To amuse {b:them}, {a:they} sang.`

test "an object that holds its subject and others is never a pronoun" {
  expect tell(`{b:They} met. {a:They} [add] {b:them}.`, none, [dana], [dana, sam])
    == "Dana and Sam met. She adds herself and Sam."
  expect tell(amuses, none, [dana], [dana, sam])
    == "Dana and Sam met. To amuse herself and Sam, she sang."
  expect tell(amuses, "sam", [dana], [dana, sam])
    == "You and Dana met. To amuse herself and you, she sang."
}

test "a group holds its subject only for a member who's that subject alone" {
  expect tell(amuses, "dana", [dana], [team])
    == "You and the rest of the team met. To amuse yourself and the rest of the team, you sang."
  expect tell(amuses, none, [dana], [team]) == "The team met. To amuse them, Dana sang."
  expect tell(amuses, "sam", [dana], [team])
    == "You and the rest of the team met. To amuse you, Dana sang."
}
