import retell { MarkupError, Template }
import ./people { alex, dana, mia, sam, tell }

test "an understood subject decides what's reflexive" {
  source = `{a:They} asked {b:them} {>b}to add {c:them}.`
  expect tell(source, none, [dana], [sam], [dana]) == "Dana asked Sam to add her."
  expect tell(source, none, [dana], [sam], [sam]) == "Dana asked Sam to add himself."
  expect tell(source, none, [dana], [mia], [dana]) == "Dana asked Mia to add Dana."
  expect tell(source, "dana", [dana], [sam], [dana]) == "You asked Sam to add you."
}

test "a clause's subject needn't be a participant" {
  expect tell(`{a:They} said {>}a virus hit {a:them}{<}, and [blame] {a:them}.`, none, [sam])
    == "Sam said a virus hit him, and blames himself."
}

test "a verb after who agrees with the word before it" {
  source = `{a:They} invited {b:them}, who {>b}[own] it.`
  expect tell(source, "dana", [dana], [sam]) == "You invited Sam, who owns it."
  expect tell(source, "sam", [dana], [sam]) == "Dana invited you, who own it."
}

test "an understood subject's verb agrees with its last subject or object, never a possessive" {
  source = `{a:They} [open] {a:their} file {>a}and [edit] it.`
  expect tell(source, none, [alex]) == "Alex opens their file and edits it."

  expect tell(`{a:They} [say] {a:they} [agree] {>a}and [sign].`, none, [alex])
    == "Alex says they agree and sign."
  expect Template.parse(`{a:Their} {>a}[go]`) fails MarkupError { at: 14, problem: :no_subject }
}

test "after an inner clause, a verb agrees with the outer subject as it was printed" {
  source = `{a:They} [open] a file that {b:they} [own]{<} and [edit] it.`
  expect tell(source, none, [alex], [alex]) == "Alex opens a file that they own and edits it."
  expect tell(source, "alex", [alex], [sam]) == "You open a file that Sam owns and edit it."
}

test "a reflexive that comes first doesn't stand in for the name" {
  source = `{>a}After adding {b:them}, {a:they} left.`
  expect tell(source, none, [dana], [dana]) == "After adding herself, Dana left."
  expect tell(source, none, [dana], [sam, dana]) == "After adding herself and Sam, Dana left."
}

expect Template.parse(`{>a}[go]`) fails MarkupError { at: 4, problem: :no_subject }
expect Template.parse(`{a:They}{>}[go]`) fails MarkupError { at: 11, problem: :no_subject }
expect Template.parse(`{a:They}{<}`) fails MarkupError { at: 8, problem: :no_earlier_subject }
expect tell(`{a:They} tried {>z}to add {a:them}`, none, [dana]) fails :missing_role("z")

test "a verb can come before its subject" {
  source = `[Have>] {a:they} left? {a:They} [know], [don't>] {a:they}?`
  expect tell(source, none, [alex]) == "Has Alex left? They know, don't they?"
  expect tell(source, none, [sam]) == "Has Sam left? He knows, doesn't he?"
  expect tell(source, "sam", [sam]) == "Have you left? You know, don't you?"
  expect tell(`With it [come>], for {b:them}, {a:they}`, "sam", [dana], [sam])
    == "With it comes, for you, Dana"
}

expect Template.parse(`[Are>] we? {a:They} left`) fails MarkupError { at: 0, problem: :no_subject }

test "one of an understood subject is named as an object, and so isn't named again" {
  expect tell(`{>a}After adding {b:them}, {b:they} left.`, none, [dana, sam], [dana])
    == "After adding Dana, she left."
}
