// Joined roles may hold the same people, as an assignee and a reporter often do.
import ./people { admins, alex, dana, five, james, mia, sam, team, tell }

const told = `{a:They} and {b:they} [were] told.`

test "someone who's in two joined roles is told once" {
  expect tell(told, "dana", [dana], [dana]) == "You were told."
  expect tell(told, none, [dana], [dana]) == "Dana was told."
  expect tell(`{a:They} & {b:they} [were] told.`, none, [dana, sam], [sam, mia])
    == "Dana, Sam and Mia were told."
}

test "marks that both include the viewer are one mark for that viewer alone" {
  source = `{a:They} & {b:they} [were] told.`
  expect tell(source, "dana", [dana], [team]) == "You and the rest of the team were told."
  expect tell(source, none, [dana], [team]) == "Dana & the team were told."
  expect tell(source, "sam", [team], [admins])
    == "You, the rest of the team and the rest of the admins were told."
  expect tell(source, "sam", [dana], [sam]) == "Dana & you were told."
}

test "marks that come to one person aren't a they" {
  source = `{a:They} and {b:they} [were] told about {c:them}. {c:They} [are] late.`
  expect tell(source, none, [dana], [dana], [alex]) == "Dana was told about Alex. They are late."
  expect tell(source, "dana", [dana], [dana], [alex]) == "You were told about Alex. They are late."
}

test "unmarked words that end a series stay, and it's still plural" {
  source = `{a:They}, {b:they} and the admins [were] told.`
  expect tell(source, none, [dana], [dana]) == "Dana and the admins were told."
  expect tell(source, "dana", [dana], [dana]) == "You and the admins were told."

  expect tell(`{a:They}, {b:they}, and the admins [were] told.`, none, [dana], [dana])
    == "Dana, and the admins were told."
  expect tell(`{a:They}, {b:they} and {a:their} team [like] {b:their} plan.`, none, [alex], [alex])
    == "Alex and their team like Alex's plan."
}

test "objects with commas between them are a series that ends in unmarked words" {
  source = `{c:They} [notify] {a:them}, {b:them} and the admins.`
  expect tell(source, "dana", [dana], [dana], [mia]) == "Mia notifies you and the admins."
  expect tell(source, none, [dana], [dana], [mia]) == "Mia notifies Dana and the admins."
  expect tell(source, none, [dana], [sam], [mia]) == "Mia notifies Dana, Sam and the admins."
  expect tell(source, none, [dana], [sam], [dana, sam])
    == "Dana and Sam notify themselves and the admins."
  expect tell(source + ` {c:They} [wait].`, none, [dana], [sam], [alex])
    == "Alex notifies Dana, Sam and the admins. Alex waits."
}

test "joined possessives overlap too" {
  source = `{c:They} [merge] {a:their} and {b:their} drafts.`
  expect tell(source, none, [dana], [dana], [sam]) == "Sam merges Dana's drafts."
  expect tell(source, "dana", [dana], [dana], [sam]) == "Sam merges your drafts."
  expect tell(source, none, [dana], [mia], [sam]) == "Sam merges Dana's and Mia's drafts."
}

test "marks that overlap have one mark's verbs and reflexives" {
  (source, expected) = each(
    (`[Were>] {a:they} and {b:they} told?`, "Was Dana told?"),
    (`{a:They} and {b:they} [add] {a:them} and {b:them}.`, "Dana adds herself."),
    (`{a:They} and {b:they}, who {>b}[own] it{<}, [agree].`, "Dana, who owns it, agrees."),
  )

  expect tell(source, none, [dana], [dana]) == expected
}

test "a verb for an understood subject agrees with the words that its mark became part of" {
  source = `Ask {a:them} and {b:them}, who {>b}[own] it.`
  expect tell(source, none, [dana, sam], [sam]) == "Ask Dana and Sam, who own it."
}

test "a mention is recent for just as long after marks that overlap" {
  source = `{a:They}, {b:they} and {a:they} met {c:them}. {a:They} sat. {a:They} ate.`
  expect tell(source, none, [dana], [dana], [mia]) == "Dana met Mia. Dana sat. She ate."
}

test "marks are one mark for a viewer to whom that would have a count" {
  expect tell(told, none, [dana, sam], [mia, james], limit: 1) == "Dana and 3 others were told."
  expect tell(told, "james", [dana, sam], [mia, james], limit: 1)
    == "You, Dana and 2 others were told."
  expect tell(told, "sam", [dana], [sam], limit: 1) == "Dana and you were told."
  expect tell(told, none, [dana, mia], [sam], limit: 1) == "Dana and 2 others were told."
  expect tell(told, "sam", [dana, mia], [sam], limit: 1) == "Dana and Mia and you were told."
}

test "joined roles have one count for all of their unlisted people" {
  expect tell(told, none, [dana], [sam], unlisted: [("a", 2)])
    == "Dana, Sam and 2 others were told."
  expect tell(told, none, [dana], [dana], unlisted: [("a", 2), ("b", 3)])
    == "Dana and 5 others were told."
  expect tell(`{a:They} and {a:they} [were] told.`, none, [dana], unlisted: [("a", 2)])
    == "Dana and 2 others were told."
}

test "those whom a reflexive stands for don't give a series a count" {
  expect tell(`{a:They} [add] {b:them} and {a:them}.`, none, five, [team], limit: 1)
    == "Dana and 4 others add the team and themselves."
}

test "unmarked words that end a series come after its count" {
  expect tell(`Ask {a:them}, {b:them} and the admins.`, none, [dana, sam], [mia], limit: 1)
    == "Ask Dana and 2 others and the admins."
}

test "joined possessives at the end of another series stay as they are" {
  source = `{c:They} and {a:their} and {b:their} teams met.`
  expect tell(source, "dana", [dana], [dana], [sam]) == "Sam and your and your teams met."
  expect tell(source, none, [dana], [mia], [sam], unlisted: [("a", 2)])
    == "Sam and Dana and 2 others' and Mia's teams met."
}
