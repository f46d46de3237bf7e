import ./pronouns { Pronouns }

const dana = Participant("dana", "Dana", Pronouns.she())
const sam = Participant("sam", "Sam", Pronouns.he())

test "a role holds each of its participants once, in the order given" {
  parties = parties_by_role([("a", dana), ("b", sam), ("b", dana), ("b", sam)])
  expect parties.get("a")?.participants == [dana]
  expect parties.get("b")?.participants == [sam, dana]
}

test "two participants can't share an id" {
  other = each(
    Participant("dana", "Reports", Pronouns.it()),
    Participant("dana", "Dana", Pronouns.they()),
    Participant.group("dana", "Dana", Pronouns.she(), :singular, ["sam"]),
  )

  expect parties_by_role([("a", dana), (each("a", "b"), other)]) fails :conflicting_id("dana")
}

test "a blank word would leave a hole in the sentence" {
  expect parties_by_role([("a", Participant("x", " ", Pronouns.he()))]) fails :blank_name("x")

  var words: List<Text> = ["xe", "xem", "xyr", "xyrs", "xemself"]
  words[each(0..5)] = each("", " ")
  pronouns = Pronouns(words[0], words[1], words[2], words[3], words[4])
  expect parties_by_role([("a", Participant("x", "Kit", pronouns))]) fails :blank_pronoun("x")
}

test "no form of you can be any of anyone's words, whatever its case and spaces" {
  form = each("you", "your", "yours", "yourself", "yourselves")
  var words: List<Text> = ["xe", "xem", "xyr", "xyrs", "xemself"]
  words[each(0..5)] = each("{form}", " {form.upper_ascii()} ", "\u{a0}Y{form[1..]}\n")
  pronouns = Pronouns(words[0], words[1], words[2], words[3], words[4])
  for kit in [
    Participant("x", "Kit", pronouns),
    Participant.group("x", "Kit", pronouns, :plural, []),
  ] {
    expect parties_by_role([("a", dana), ("b", kit)]) fails :you_as_pronoun("x")
  }
}

test "a pronoun's case is ignored in any alphabet" {
  kit = Participant("x", "Kit", Pronouns("xe", "xem", "xyr", "yourſ", "xemself"))
  expect parties_by_role([("a", kit)]) fails :you_as_pronoun("x")
}
