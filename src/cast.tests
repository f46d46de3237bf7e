import ./pronouns { Pronouns }

const dana = Participant("dana", "Dana", Pronouns.she())
const sam = Participant("sam", "Sam", Pronouns.he())

test "a role holds each of its participants once, in the order given" {
  parties = parties_by_role([("a", dana), ("b", sam), ("b", dana), ("b", sam)])
  expect parties.get("a")?.participants == [dana]
  expect parties.get("b")?.participants == [sam, dana]
}

test "two participants can't share an id" {
  folder = Participant("dana", "Reports", Pronouns.it())
  expect parties_by_role([("a", dana), (each("a", "b"), folder)]) fails :conflicting_id("dana")
}

test "a blank word would leave a hole in the sentence" {
  expect parties_by_role([("a", Participant("x", " ", Pronouns.he()))]) fails :blank_name("x")

  pronouns =
    each(Pronouns("xe", "", "xyr", "xyrs", "xemself"), Pronouns("xe", "xem", "xyr", "xyrs", ""))
  expect parties_by_role([("a", Participant("x", "Kit", pronouns))]) fails :blank_pronoun("x")
}

test "nobody can go by you" {
  pronouns = each(
    Pronouns("You", "xem", "xyr", "xyrs", "xemself"),
    Pronouns("xe", "xem", "xyr", "yours", "xemself"),
    Pronouns("xe", "xem", "xyr", "xyrs", "yourself"),
    Pronouns("xe", "xem", "xyr", "xyrs", "yourselves"),
  )

  expect parties_by_role([("a", Participant("x", "Kit", pronouns))]) fails :you_as_pronoun("x")
}
