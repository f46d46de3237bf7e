// Names come from what users type, so one may be a form of "you".
import retell { Participant, Pronouns }
import ./people { dana, sam, tell }

fn named(name: Str) -> Participant { Participant("you", name, Pronouns.he()) }

const likes = `{a:They} [like] {b:their} post. {a:They} [are] glad.`

test "a user named You doesn't pass for the reader" {
  you = named("You")
  expect tell(`{a:They} deleted {b:their} folder.`, "dana", [you], [dana])
    == `"You" deleted your folder.`
  expect tell(likes, "dana", [you], [dana]) == `"You" likes your post. He is glad.`
  expect tell(likes, "you", [you], [dana]) == "You like Dana's post. You are glad."
  expect tell(likes, none, [dana], [you]) == `Dana likes "You"'s post. She is glad.`
}

test "a form of you is quoted in a list too" {
  source = `{a:They} [like] it.`
  expect tell(source, "dana", [named("You"), dana, sam]) == `You, "You" and Sam like it.`
  expect tell(source, "dana", [named("yourself"), dana, sam]) == `You, "yourself" and Sam like it.`
}

test "any other name is printed bare" {
  name = each("You Zhang", "He", "IT", "Young", "You.", "You's", "Y\u{43e}u", "You\u{200b}")
  expect tell(likes, "dana", [named(name)], [dana]) == "{name} likes your post. He is glad."
}
