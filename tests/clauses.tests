import retell { MarkupError, Template }
import ./people { alex, dana, mia, sam, tell }

test "an understood subject decides what's reflexive" {
  source = `{a:They} asked {b:them} {>b}to add {c:them}.`
  expect tell(source, none, [dana], [sam], [dana]) == "Dana asked Sam to add her."
  expect tell(source, none, [dana], [sam], [sam]) == "Dana asked Sam to add himself."
  expect tell(source, none, [dana], [mia], [dana]) == "Dana asked Mia to add Dana."
  expect tell(source, "dana", [dana], [sam], [dana]) == "You asked Sam to add you."
}

test "a clause's subject needn't be a participant" {
  expect tell(`{a:They} said {>}a virus hit {a:them}{<}, and [blame] {a:them}.`, none, [sam])
    == "Sam said a virus hit him, and blames himself."
}

test "a verb after who agrees with the word before it" {
  source = `{a:They} invited {b:them}, who {>b}[own] it.`
  expect tell(source, "dana", [dana], [sam]) == "You invited Sam, who owns it."
  expect tell(source, "sam", [dana], [sam]) == "Dana invited you, who own it."
}

test "an understood subject's verb agrees with its last subject or object, never a possessive" {
  source = `{a:They} [open] {a:their} file {>a}and [edit] it.`
  expect tell(source, none, [alex]) == "Alex opens their file and edits it."

  expect tell(`{a:They} [say] {a:they} [agree] {>a}and [sign].`, none, [alex])
    == "Alex says they agree and sign."
  expect Template.parse(`{a:Their} {>a}[go]`) fails MarkupError { at: 14, problem: :no_subject }
}

test "after an inner clause, a verb agrees with the outer subject as it was printed" {
  source = `{a:They} [open] a file that {b:they} [own]{<} and [edit] it.`
  expect tell(source, none, [alex], [alex]) == "Alex opens a file that they own and edits it."
  expect tell(source, "alex", [alex], [sam]) == "You open a file that Sam owns and edit it."
}

test "a reflexive that comes first doesn't stand in for the name" {
  source = `{>a}After adding {b:them}, {a:they} left.`
  expect tell(source, none, [dana], [dana]) == "After adding herself, Dana left."
  expect tell(source, none, [dana], [sam, dana]) == "After adding herself and Sam, Dana left."
}

expect Template.parse(`{>a}[go]`) fails MarkupError { at: 4, problem: :no_subject }
expect Template.parse(`{a:They}{>}[go]`) fails MarkupError { at: 11, problem: :no_subject }
expect Template.parse(`{a:They}{<}`) fails MarkupError { at: 8, problem: :no_earlier_subject }
expect tell(`{a:They} tried {>z}to add {a:them}`, none, [dana]) fails :missing_role("z")

test "a verb can come before its subject" {
  source = `[Have>] {a:they} left? {a:They} [know], [don't>] {a:they}?`
  expect tell(source, none, [alex]) == "Has Alex left? They know, don't they?"
  expect tell(source, none, [sam]) == "Has Sam left? He knows, doesn't he?"
  expect tell(source, "sam", [sam]) == "Have you left? You know, don't you?"
  expect tell(`With it [come>], for {b:them}, {a:they}`, "sam", [dana], [sam])
    == "With it comes, for you, Dana"
}

expect Template.parse(`[Are>] we? {a:They} left`) fails MarkupError { at: 0, problem: :no_subject }

test "subjects that are joined by and take a plural verb" {
  (source, expected) = each(
    (`{a:They} and {b:they} [agree]`, "Dana and Sam agree"),
    (`{a:They} and {a:their} team [agree]`, "Dana and her team agree"),
    (`{a:They}, {b:they} and {c:they} [agree]`, "Dana, Sam and Alex agree"),
    (`{a:They}, {b:they}, and {c:they} [agree]`, "Dana, Sam, and Alex agree"),
    (`[Do>] {a:they} and {b:they} agree?`, "Do Dana and Sam agree?"),
    (`[Do>] {a:they}, {b:they} and {c:they} agree?`, "Do Dana, Sam and Alex agree?"),
    (`{a:They}, {b:they}, and the admins [agree]`, "Dana, Sam, and the admins agree"),
    (`Where [are>] {a:they}{>} and why?`, "Where is Dana and why?"),
    (`Here [come>] {a:they} and [wave]`, "Here comes Dana and waves"),
    (`{a:They} and {b:they} [vote] for {b:them}`, "Dana and Sam vote for him"),
    (`{a:They} or {b:they} [agree]`, "Dana or Sam agrees"),
    (`{a:They} [ask] {c:them} and {b:they} [agree]`, "Dana asks Alex and Sam agrees"),
    (`So [do>] {a:they}, and {b:they} [agree]`, "So does Dana, and Sam agrees"),
  )

  expect tell(source, none, [dana], [sam], [alex]) == expected
}

test "subjects are joined across a no-break space, and never across a clause mark" {
  (source, expected) = each(
    (`{a:They} and` + "\u{a0}" + `{b:they} [agree]`, "Dana and\u{a0}Sam agree"),
    (`Where [are>] {a:they} and {>}why?`, "Where is Dana and why?"),
    (`{b:They} [say] so [do>] {a:they} and {<}[leave]`, "Sam says so does Dana and leaves"),
  )

  expect tell(source, none, [dana], [sam]) == expected
}

test "joined subjects are one clause, and one of them alone has their own number" {
  expect tell(
    `{c:They} [say] {a:they} and {b:they} [agree]{<}, and [sign]`,
    none,
    [dana],
    [sam],
    [alex],
  ) == "Alex says Dana and Sam agree, and signs"
  expect tell(`{a:They} and {b:they}, who {>b}[own] it{<}, [agree]`, none, [dana], [sam])
    == "Dana and Sam, who owns it, agree"
  expect Template.parse(`{a:They} and {b:they}{<}`) fails MarkupError {
    at: 21,
    problem: :no_earlier_subject,
  }
}

test "an object is reflexive when it's all of the joined subjects" {
  source = `{a:They} and {b:they} [add] {c:them}.`
  expect tell(source, none, [dana], [sam], [sam, dana]) == "Dana and Sam add themselves."
  expect tell(source, "dana", [dana], [sam], [dana, sam]) == "You and Sam add yourselves."
  expect tell(source, none, [dana], [sam], [mia, dana, sam])
    == "Dana and Sam add themselves and Mia."
  expect tell(source, none, [dana, mia], [sam], [mia, dana, sam])
    == "Dana and Mia and Sam add themselves."
  expect tell(source, none, [dana], [sam], [dana]) == "Dana and Sam add her."
  expect tell(`{c:They} [add] {a:them} and {b:them}.`, none, [dana], [sam], [dana, sam])
    == "Dana and Sam add themselves."
  expect tell(`{a:They} and the admins [add] {a:them}.`, none, [dana])
    == "Dana and the admins add her."
}

test "one of an understood subject is named as an object, and so isn't named again" {
  expect tell(`{>a}After adding {b:them}, {b:they} left.`, none, [dana, sam], [dana])
    == "After adding Dana, she left."
}

test "one role tells someone once where overlapping marks wouldn't be a series" {
  expect tell(`Ask {a:them} and the admins`, "dana", [dana, dana]) == "Ask you and the admins"
  expect tell(`{b:They} and {a:their} teams [go]`, "dana", [dana, dana], [sam])
    == "Sam and your teams go"
}

test "the cases that README.md says need care read well when they're written its way" {
  (source, expected) = each(
    (`The admins and {a:they} {>}thank {a:them}`, "The admins and Alex thank them"),
    (
      `{a:They} [say] {>}it hit {a:them}{<} and [need] help`,
      "Alex says it hit them and needs help",
    ),
    (`{a:They} left at 3 p.m. {>}Ask {a:them}`, "Alex left at 3 p.m. Ask them"),
    (
      `{a:They} [add] approx.` + "\u{a0}" + `5 for {a:them}`,
      "Alex adds approx.\u{a0}5 for themself",
    ),
  )

  expect tell(source, none, [alex]) == expected
}
