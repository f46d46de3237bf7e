// Marks that are joined by "and" are a series, which counts as a list in one role does.
import retell { MarkupError, Template }
import ./people { admins, alex, dana, five, james, mia, sam, team, tell }

test "subjects that are joined by and take a plural verb" {
  (source, expected) = each(
    (`{a:They} and {b:they} [agree]`, "Dana and Sam agree"),
    (`{a:They} and {a:their} team [agree]`, "Dana and her team agree"),
    (`{a:They}, {b:they} and {c:they} [agree]`, "Dana, Sam and Alex agree"),
    (`{a:They}, {b:they}, and {c:they} [agree]`, "Dana, Sam, and Alex agree"),
    (`[Do>] {a:they} and {b:they} agree?`, "Do Dana and Sam agree?"),
    (`[Do>] {a:they}, {b:they} and {c:they} agree?`, "Do Dana, Sam and Alex agree?"),
    (`{a:They}, {b:they}, and the admins [agree]`, "Dana, Sam, and the admins agree"),
    (`Where [are>] {a:they}{>} and why?`, "Where is Dana and why?"),
    (`Here [come>] {a:they} and [wave]`, "Here comes Dana and waves"),
    (`{a:They} and {b:they} [vote] for {b:them}`, "Dana and Sam vote for him"),
    (`{a:They} or {b:they} [agree]`, "Dana or Sam agrees"),
    (`{a:They} [ask] {c:them} and {b:they} [agree]`, "Dana asks Alex and Sam agrees"),
    (`So [do>] {a:they}, and {b:they} [agree]`, "So does Dana, and Sam agrees"),
  )

  expect tell(source, none, [dana], [sam], [alex]) == expected
}

test "subjects are joined across a no-break space, and never across a clause mark" {
  (source, expected) = each(
    (`{a:They} and` + "\u{a0}" + `{b:they} [agree]`, "Dana and\u{a0}Sam agree"),
    (`Where [are>] {a:they} and {>}why?`, "Where is Dana and why?"),
    (`{b:They} [say] so [do>] {a:they} and {<}[leave]`, "Sam says so does Dana and leaves"),
  )

  expect tell(source, none, [dana], [sam]) == expected
}

test "joined subjects are one clause, and one of them alone has their own number" {
  expect tell(
    `{c:They} [say] {a:they} and {b:they} [agree]{<}, and [sign]`,
    none,
    [dana],
    [sam],
    [alex],
  ) == "Alex says Dana and Sam agree, and signs"
  expect tell(`{a:They} and {b:they}, who {>b}[own] it{<}, [agree]`, none, [dana], [sam])
    == "Dana and Sam, who owns it, agree"
  expect Template.parse(`{a:They} and {b:they}{<}`) fails MarkupError {
    at: 21,
    problem: :no_earlier_subject,
  }
}

test "marks that are joined by and are a they, as a list in one role is" {
  as_subject = `{a:They} and {b:they} [send] {c:them} {c:their} plan.`
  expect tell(as_subject, none, [dana], [sam], [alex]) == "Dana and Sam send Alex Alex's plan."
  expect tell(as_subject, "sam", [dana], [sam], [alex]) == "Dana and you send Alex their plan."

  as_object = `{a:They} [send] {b:them} and {c:them} {a:their} plan.`
  expect tell(as_object, none, [alex], [dana], [sam]) == "Alex sends Dana and Sam Alex's plan."
  expect tell(as_object, "sam", [alex], [dana], [sam]) == "Alex sends Dana and you their plan."

  expect tell(
    `{a:They} [like] {b:their} and {c:their} plans. {a:They} [sign].`,
    none,
    [alex],
    [dana],
    [sam],
  ) == "Alex likes Dana's and Sam's plans. Alex signs."
}

test "marks that are joined by and have been mentioned together" {
  source = `{a:They} and {b:they} [send] {c:their} plan.`
  expect tell(source, none, [dana], [sam], [sam, dana]) == "Dana and Sam send their plan."
  expect tell(source, "sam", [dana], [mia], [mia, dana]) == "Dana and Mia send their plan."
  expect tell(source, none, [dana, mia], [sam], [dana, mia])
    == "Dana and Mia and Sam send Dana and Mia's plan."
}

test "a series that goes on in unmarked words is a they too, once it's over" {
  source = `{a:They} and {a:their} team [send] {b:them} {b:their} plan.`
  expect tell(source, none, [dana], [alex]) == "Dana and her team send Alex Alex's plan."
  expect tell(source, "dana", [dana], [alex]) == "You and your team send Alex their plan."
  expect tell(source, none, [alex], [sam]) == "Alex and their team send Sam his plan."
  expect tell(`{a:They} and the admins [send] {a:their} plan.`, none, [dana, sam])
    == "Dana and Sam and the admins send Dana and Sam's plan."
}

test "an object is reflexive when it's all of the joined subjects" {
  source = `{a:They} and {b:they} [add] {c:them}.`
  expect tell(source, none, [dana], [sam], [sam, dana]) == "Dana and Sam add themselves."
  expect tell(source, "dana", [dana], [sam], [dana, sam]) == "You and Sam add yourselves."
  expect tell(source, none, [dana], [sam], [mia, dana, sam])
    == "Dana and Sam add themselves and Mia."
  expect tell(source, none, [dana, mia], [sam], [mia, dana, sam])
    == "Dana and Mia and Sam add themselves."
  expect tell(source, none, [dana], [sam], [dana]) == "Dana and Sam add her."
  expect tell(`{c:They} [add] {a:them} and {b:them}.`, none, [dana], [sam], [dana, sam])
    == "Dana and Sam add themselves."
  expect tell(`{a:They} and the admins [add] {a:them}.`, none, [dana])
    == "Dana and the admins add her."
}

test "joined objects that hold the subject between them are one reflexive" {
  expect tell(`{c:They} [add] {a:them} and {b:them}.`, "dana", [dana], [sam], [dana, sam])
    == "You and Sam add yourselves."

  source = `{c:They} [add] {a:them}, {b:them} and {d:them}.`
  expect tell(source, none, [dana], [sam], [dana, sam], [mia])
    == "Dana and Sam add themselves and Mia."
  expect tell(source, "dana", [dana], [sam], [dana, sam], [mia])
    == "You and Sam add yourselves and Mia."

  expect tell(
    `{a:They} & {b:they} [add] {b:them}, {a:them} and {a:their} team.`,
    none,
    [dana],
    [sam],
  ) == "Dana & Sam add themselves and her team."
}

test "joined objects keep their order if one of them holds the subject, or they lack some of it" {
  source = `{c:They} [add] {a:them}, {b:them} and {d:them}.`
  expect tell(source, none, [dana], [sam], [sam], [mia]) == "Sam adds Dana, himself and Mia."
  expect tell(`{c:They} [add] {a:them} & {b:them}.`, none, [sam], [mia], [dana, sam])
    == "Dana and Sam add him & Mia."
}

test "joined possessives that hold the subject stay apart" {
  expect tell(`{c:They} [merge] {a:their} and {b:their} drafts.`, none, [dana], [sam], [dana, sam])
    == "Dana and Sam merge her and his drafts."
}

// Joined roles may hold the same people, as an assignee and a reporter often do.
const told = `{a:They} and {b:they} [were] told.`

test "someone who's in two joined roles is told once" {
  expect tell(told, "dana", [dana], [dana]) == "You were told."
  expect tell(told, none, [dana], [dana]) == "Dana was told."
  expect tell(`{a:They} & {b:they} [were] told.`, none, [dana, sam], [sam, mia])
    == "Dana, Sam and Mia were told."
}

test "marks that both include the viewer are one mark for that viewer alone" {
  source = `{a:They} & {b:they} [were] told.`
  expect tell(source, "dana", [dana], [team]) == "You and the rest of the team were told."
  expect tell(source, none, [dana], [team]) == "Dana & the team were told."
  expect tell(source, "sam", [team], [admins])
    == "You, the rest of the team and the rest of the admins were told."
  expect tell(source, "sam", [dana], [sam]) == "Dana & you were told."
}

test "marks that come to one person aren't a they" {
  source = `{a:They} and {b:they} [were] told about {c:them}. {c:They} [are] late.`
  expect tell(source, none, [dana], [dana], [alex]) == "Dana was told about Alex. They are late."
  expect tell(source, "dana", [dana], [dana], [alex]) == "You were told about Alex. They are late."
}

test "unmarked words that end a series stay, and it's still plural" {
  source = `{a:They}, {b:they} and the admins [were] told.`
  expect tell(source, none, [dana], [dana]) == "Dana and the admins were told."
  expect tell(source, "dana", [dana], [dana]) == "You and the admins were told."

  expect tell(`{a:They}, {b:they}, and the admins [were] told.`, none, [dana], [dana])
    == "Dana, and the admins were told."
  expect tell(`{a:They}, {b:they} and {a:their} team [like] {b:their} plan.`, none, [alex], [alex])
    == "Alex and their team like Alex's plan."
}

test "objects with commas between them are a series that ends in unmarked words" {
  source = `{c:They} [notify] {a:them}, {b:them} and the admins.`
  expect tell(source, "dana", [dana], [dana], [mia]) == "Mia notifies you and the admins."
  expect tell(source, none, [dana], [dana], [mia]) == "Mia notifies Dana and the admins."
  expect tell(source, none, [dana], [sam], [mia]) == "Mia notifies Dana, Sam and the admins."
  expect tell(source, none, [dana], [sam], [dana, sam])
    == "Dana and Sam notify themselves and the admins."
  expect tell(source + ` {c:They} [wait].`, none, [dana], [sam], [alex])
    == "Alex notifies Dana, Sam and the admins. Alex waits."
}

test "joined possessives overlap too" {
  source = `{c:They} [merge] {a:their} and {b:their} drafts.`
  expect tell(source, none, [dana], [dana], [sam]) == "Sam merges Dana's drafts."
  expect tell(source, "dana", [dana], [dana], [sam]) == "Sam merges your drafts."
  expect tell(source, none, [dana], [mia], [sam]) == "Sam merges Dana's and Mia's drafts."
}

test "marks that overlap have one mark's verbs and reflexives" {
  (source, expected) = each(
    (`[Were>] {a:they} and {b:they} told?`, "Was Dana told?"),
    (`{a:They} and {b:they} [add] {a:them} and {b:them}.`, "Dana adds herself."),
    (`{a:They} and {b:they}, who {>b}[own] it{<}, [agree].`, "Dana, who owns it, agrees."),
  )

  expect tell(source, none, [dana], [dana]) == expected
}

test "a verb for an understood subject agrees with the words that its mark became part of" {
  source = `Ask {a:them} and {b:them}, who {>b}[own] it.`
  expect tell(source, none, [dana, sam], [sam]) == "Ask Dana and Sam, who own it."
}

test "a mention is recent for just as long after marks that overlap" {
  source = `{a:They}, {b:they} and {a:they} met {c:them}. {a:They} sat. {a:They} ate.`
  expect tell(source, none, [dana], [dana], [mia]) == "Dana met Mia. Dana sat. She ate."
}

test "marks are one mark for a viewer to whom that would have a count" {
  expect tell(told, none, [dana, sam], [mia, james], limit: 1) == "Dana and 3 others were told."
  expect tell(told, "james", [dana, sam], [mia, james], limit: 1)
    == "You, Dana and 2 others were told."
  expect tell(told, "sam", [dana], [sam], limit: 1) == "Dana and you were told."
  expect tell(told, none, [dana, mia], [sam], limit: 1) == "Dana and 2 others were told."
  expect tell(told, "sam", [dana, mia], [sam], limit: 1) == "Dana and Mia and you were told."
}

test "joined roles have one count for all of their unlisted people" {
  expect tell(told, none, [dana], [sam], unlisted: [("a", 2)])
    == "Dana, Sam and 2 others were told."
  expect tell(told, none, [dana], [dana], unlisted: [("a", 2), ("b", 3)])
    == "Dana and 5 others were told."
  expect tell(`{a:They} and {a:they} [were] told.`, none, [dana], unlisted: [("a", 2)])
    == "Dana and 2 others were told."
}

test "those whom a reflexive stands for don't give a series a count" {
  expect tell(`{a:They} [add] {b:them} and {a:them}.`, none, five, [team], limit: 1)
    == "Dana and 4 others add the team and themselves."
}

test "unmarked words that end a series come after its count" {
  expect tell(`Ask {a:them}, {b:them} and the admins.`, none, [dana, sam], [mia], limit: 1)
    == "Ask Dana and 2 others and the admins."
}

test "joined possessives at the end of another series stay as they are" {
  source = `{c:They} and {a:their} and {b:their} teams met.`
  expect tell(source, "dana", [dana], [dana], [sam]) == "Sam and your and your teams met."
  expect tell(source, none, [dana], [mia], [sam], unlisted: [("a", 2)])
    == "Sam and Dana and 2 others' and Mia's teams met."
}

test "one role tells someone once where overlapping marks wouldn't be a series" {
  expect tell(`Ask {a:them} and the admins`, "dana", [dana, dana]) == "Ask you and the admins"
  expect tell(`{b:They} and {a:their} teams [go]`, "dana", [dana, dana], [sam])
    == "Sam and your teams go"
}
