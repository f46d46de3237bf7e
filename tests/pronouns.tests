import retell { Participant, Pronouns }
import ./people { alex, bot, dana, fans, files, mia, sam, tell }

const shared_folder = `{a:They} [shared] {a:their} folder.`
const sends = `{a:They} [send] {b:them} {a:their} folder.`
const says = `{a:They} [say] {a:they} [are] late and [have] to go.`

test "the spec's example" {
  expect tell(shared_folder, "dana", [dana]) == "You shared your folder."
  expect tell(shared_folder, "sam", [dana]) == "Dana shared her folder."
}

test "a pronoun that someone else shares gives way to the name" {
  expect tell(sends, none, [dana], [sam]) == "Dana sends Sam her folder."
  expect tell(sends, none, [dana], [mia]) == "Dana sends Mia Dana's folder."
  expect tell(sends, none, [dana], [dana]) == "Dana sends herself her folder."
}

test "the viewer shares nobody's pronoun" {
  expect tell(sends, "mia", [dana], [mia]) == "Dana sends you her folder."
  expect tell(sends, "mia", [dana], [sam, mia]) == "Dana sends you and Sam her folder."
}

test "singular and plural they are the same word" {
  expect tell(sends, none, [alex], [files]) == "Alex sends the files Alex's folder."
  expect tell(sends, none, [alex], [dana, sam]) == "Alex sends Dana and Sam Alex's folder."
}

test "everyone in a list has been mentioned" {
  expect tell(sends, none, [dana], [sam, mia]) == "Dana sends Sam and Mia Dana's folder."
  expect tell(`{a:They} [like] {b:their} post`, none, [mia, sam], [sam])
    == "Mia and Sam like his post"
  expect tell(shared_folder, none, [mia, sam]) == "Mia and Sam shared their folder."
  expect tell(shared_folder, none, [alex, sam]) == "Alex and Sam shared Alex and Sam's folder."
}

test "two sets of pronouns clash only in the words that they have in common" {
  kit = Participant("kit", "Kit", Pronouns("ze", "hir", "hir", "hirs", "hirself"))
  ren = Participant("ren", "Ren", Pronouns("ze", "zir", "zir", "zirs", "zirself"))
  expect tell(sends + ` {a:They} [leave].`, none, [kit], [ren])
    == "Kit sends Ren hir folder. Kit leaves."
  expect tell(says, none, [kit]) == "Kit says ze is late and has to go."
}

test "pronouns clash whatever their case" {
  ren = Participant("ren", "Ren", Pronouns("She", "Her", "Her", "Hers", "Herself"))
  expect tell(sends, none, [dana], [ren]) == "Dana sends Ren Dana's folder."
  expect tell(sends, none, [ren], [dana]) == "Ren sends Dana Ren's folder."
}

test "pronouns clash whatever their alphabet, and whatever spaces are around them" {
  kit = Participant("kit", "Kit", Pronouns("æ", "ær", "ær", "ærs", "ærself"))
  ren = Participant("ren", "Ren", Pronouns("Æ", "Ær", "Ær", "Ærs", "Ærself"))
  expect tell(sends, none, [kit], [ren]) == "Kit sends Ren Kit's folder."

  jo = Participant("jo", "Jo", Pronouns("she ", " her ", " her ", " hers ", " herself"))
  expect tell(sends, none, [dana], [jo]) == "Dana sends Jo Dana's folder."

  spoof = Participant("jo", "Jo", Pronouns("you ", "you ", "your ", "yours ", "yourself "))
  expect tell(shared_folder, none, [spoof]) fails :you_as_pronoun("jo")
}

test "nobody passes for the reader by their reflexive" {
  makes = `{a:They} [make] {b:them} an admin.`
  kit = Participant("kit", "Kit", Pronouns("xe", "xem", "xyr", "xyrs", each("you", " YOU ")))
  expect tell(makes, "dana", [kit], [kit]) fails :you_as_pronoun("kit")

  yo = Participant("kit", "Kit", Pronouns("yo", "yo", "yos", "yos", "yoself"))
  expect tell(makes, none, [yo], [yo]) == "Kit makes yoself an admin."
}

test "a verb agrees with the word that's printed" {
  expect tell(says, none, [alex]) == "Alex says they are late and have to go."
  expect tell(says, none, [dana]) == "Dana says she is late and has to go."
  expect tell(says, "dana", [dana]) == "You say you are late and have to go."

  tells = `{a:They} [tell] {b:them} {a:they} [were] late.`
  expect tell(tells, none, [alex], [sam]) == "Alex tells Sam they were late."
  expect tell(tells, none, [alex], [sam, mia]) == "Alex tells Sam and Mia Alex was late."
}

test "a mention is recent for its own sentence and the next" {
  expect tell(`{a:They} met {b:them}. {a:They} sat. {a:They} ate.`, none, [dana], [mia])
    == "Dana met Mia. Dana sat. She ate."
  expect tell(`{a:They} sat. Night fell. {a:They} ate.`, none, [dana])
    == "Dana sat. Night fell. Dana ate."
}

test "an object isn't reflexive to the subject of another clause" {
  expect tell(`{a:They} said {b:they} added {a:them}.`, none, [dana], [sam])
    == "Dana said Sam added her."
  expect tell(`{a:They} left. An admin removed {a:them}.`, none, [dana])
    == "Dana left. An admin removed her."
}

test "a reflexive is used even when its pronouns are shared" {
  expect tell(`{a:They} said {b:they} added {b:them}.`, none, [mia], [dana])
    == "Mia said Dana added herself."
}

test "a crowd in one role gets a pronoun too" {
  expect tell(shared_folder, none, fans()).ends_with(" and Fan 49999 shared their folder.")
}

test "a list is only they once its people have been mentioned together" {
  source = `{a:They} [send] {b:them} {c:their} plan.`
  expect tell(source, none, [dana], [sam], [dana, sam]) == "Dana sends Sam Dana and Sam's plan."
  expect tell(source, none, [dana], [sam, mia], [mia, sam]) == "Dana sends Sam and Mia their plan."
}

test "custom pronouns bring their own verb number" {
  plural = Participant("kit", "Kit", Pronouns("ey", "em", "eir", "eirs", "emself", :plural))
  expect tell(says, none, [plural]) == "Kit says ey are late and have to go."
}

test "the usual pronouns have their own number, however they were made" {
  typed = Pronouns("they", "them", "their", "theirs", "themself")
  expect tell(says, none, [Participant("kit", "Kit", typed)])
    == "Kit says they are late and have to go."

  mixed = Pronouns { ..Pronouns.they(), subject: "She" }
  expect tell(says, none, [Participant("kit", "Kit", mixed)])
    == "Kit says She is late and has to go."

  ops = Participant.group("ops", "Ops", typed, :singular, [])
  expect tell(`{a:They} [say] {a:they} [blame] {a:them}.`, none, [ops])
    == "Ops says they blame themselves."
}

test "every form of the usual pronouns" {
  source = `{a:They} sat. {a:They} took {a:their} seat, as {>}it suited {a:them} and was {a:theirs}`
  (who, expected) = each(
    (dana, "Dana sat. She took her seat, as it suited her and was hers"),
    (sam, "Sam sat. He took his seat, as it suited him and was his"),
    (alex, "Alex sat. They took their seat, as it suited them and was theirs"),
    (bot, "deploy-bot sat. It took its seat, as it suited it and was its own"),
  )

  expect tell(source, none, [who]) == expected
  expect tell(source, who.id, [who])
    == "You sat. You took your seat, as it suited you and was yours"
}

test "a crowd is as quick when its reflexive comes first" {
  expect tell(`{>a}To amuse {a:them}, {a:they} sang {a:their} song.`, none, fans())
    .ends_with(" and Fan 49999 sang their song.")
}
