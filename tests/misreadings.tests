// The limits that README.md lists, each with its way round if it has one.
import retell { Participant, Pronouns }
import ./people { alex, dana, james, jo, mia, sam, team, tell }

test "the cases that README.md says need care read well when they're written its way" {
  (source, expected) = each(
    (`The admins and {a:they} {>}thank {a:them}`, "The admins and Alex thank them"),
    (
      `{a:They} [say] {>}it hit {a:them}{<} and [need] help`,
      "Alex says it hit them and needs help",
    ),
    (`{a:They} left at 3 p.m. {>}Ask {a:them}`, "Alex left at 3 p.m. Ask them"),
    (
      `{a:They} [add] approx.` + "\u{a0}" + `5 for {a:them}`,
      "Alex adds approx.\u{a0}5 for themself",
    ),
  )

  expect tell(source, none, [alex]) == expected
}

test "a line break, an ellipsis or a full stop before a tag ends no sentence" {
  shared = `{a:They} shared a file` + each("\n", "… ", ".</p> ")
  expect tell(shared + `Reply to {a:them}.`, none, [dana]).ends_with("Reply to herself.")
  expect tell(shared + `{>}Reply to {a:them}.`, none, [dana]).ends_with("Reply to her.")
}

test "a Markdown link's square brackets are read as a verb" {
  expect tell(`{a:They} [post] a [link](/x).`, none, [dana]) == "Dana posts a links(/x)."
  expect tell(`{a:They} [post] a [[link]](/x).`, none, [dana]) == "Dana posts a [link](/x)."
}

test "or joins nothing" {
  expect tell(`{c:They} [notify] {a:them} or {b:them}.`, "dana", [dana], [dana], [mia])
    == "Mia notifies you or you."
}

test "two participants with one name aren't told apart" {
  other = Participant("dana2", "Dana", Pronouns.she())
  expect tell(`{a:They} [add] {b:them}.`, none, [dana], [other]) == "Dana adds Dana."
}

test "the rest of the team keeps nobody from they, though a body does" {
  source = `{a:They} met {b:them}. {b:They} [are] late.`
  expect tell(source, "sam", [team], [jo]) == "You and the rest of the team met Jo. They are late."
  expect tell(source.replace("a:", "@a:"), "sam", [team], [jo]) == "The team met Jo. Jo is late."
}

test "a list can be a bare you inside a series, though not in one role with the others" {
  met = `{a:They} met {b:them}. `
  expect tell(met + `{a:They} and {c:they} left.`, "sam", [sam, dana], [mia], [james])
    == "You and Dana met Mia. You and James left."
  expect tell(met + `{c:They} left.`, "sam", [sam, dana], [mia], [sam, dana, james])
    == "You and Dana met Mia. You, Dana and James left."
}

test "someone who was only counted can get a reflexive" {
  source = `{a:They} [ask] {b:them} and {c:them} {>c}to introduce {c:them}.`
  expect tell(source, none, [mia], [james, jo], [dana], limit: 1)
    == "Mia asks James and 2 others to introduce herself."
}

test "typed pronouns keep their capitals, and may be I, me and my" {
  source = `{a:They} [share] {a:their} file.`
  capitals = Participant("kit", "Kit", Pronouns("She", "Her", "Her", "Hers", "Herself"))
  expect tell(source, none, [capitals]) == "Kit shares Her file."

  first_person = Participant("kit", "Kit", Pronouns("I", "me", "my", "mine", "myself"))
  expect tell(source, none, [first_person]) == "Kit shares my file."
}
