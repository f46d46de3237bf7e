// Names come from what users type, so one may be a form of "you".
import retell { Number, Participant, Pronouns }
import ./people { dana, mia, sam, tell }

fn named(name: Str) -> Participant { Participant("you", name, Pronouns.he()) }

const likes = `{a:They} [like] {b:their} post. {a:They} [are] glad.`

test "a user named You doesn't pass for the reader" {
  you = named("You")
  expect tell(`{a:They} deleted {b:their} folder.`, "dana", [you], [dana])
    == `"You" deleted your folder.`
  expect tell(likes, "dana", [you], [dana]) == `"You" likes your post. He is glad.`
  expect tell(likes, "you", [you], [dana]) == "You like Dana's post. You are glad."
  expect tell(likes, none, [dana], [you]) == `Dana likes "You"'s post. She is glad.`
}

test "a form of you is quoted in a list too" {
  source = `{a:They} [like] it.`
  expect tell(source, "dana", [named("You"), dana, sam]) == `You, "You" and Sam like it.`
  expect tell(source, "dana", [named("yourself"), dana, sam]) == `You, "yourself" and Sam like it.`
}

test "any other name is printed bare" {
  name =
    each("You Zhang", "He", "IT", "Young", "You.", "You's", "Y\u{43e}u", "Yourſ", "You\u{200b}")
  expect tell(likes, "dana", [named(name)], [dana]) == "{name} likes your post. He is glad."
}

// Swaps a name for a plain one that ends alike, which has to make no other difference.
test "a form of you is told as any other name, but between quotes" (capitals: [Bool; 10]) {
  word = each("you", "your", "yours", "yourself", "yourselves")
  (before, after) = each(("", ""), (" ", ""), ("\t\u{a0}", " \n"))
  var name = copy before
  for at in 0..word.size {
    name.add(if capitals[at] { word[at..at + 1].upper_ascii() } else { word[at..at + 1] })
  }

  name.add(after)
  plain = "Z{name}"
  number = each(Number.all)
  is_description = each(false, true)
  for viewer in ["dana", "sam", "x", "zoe"] {
    expect everywhere(name, number, is_description, viewer)
      == everywhere(plain, number, is_description, viewer).replace(plain, "\"{name}\"")
  }
}

// Has a group's name in each form, alone and in a list. Nothing is recent, so it's never a pronoun.
fn everywhere(name: Str, number: Number, is_description: Bool, viewer: Str) -> Text {
  source = [
    `{a:They} [go]`,
    `{b:They} [go]`,
    `Ask {a:them}`,
    `{a:Their} go`,
    `It's {b:theirs}`,
  ].join(". Night fell. ")

  group = Participant.group("x", name, Pronouns.it(), number, ["sam"])
  who = if is_description { group.as_description() } else { group }
  tell(source, viewer, [who], [dana, mia, who])
}
