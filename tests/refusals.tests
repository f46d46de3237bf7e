// Which refusal a caller gets, and its words.
import ./people { acme, dana, tell }

test "the refusal names the role that's really missing" {
  source = `{>c}After renaming {@c:them}, {b:they} and {@c:they} left.`
  expect (tell(source, none, [], [], [acme]) catch error { "{error}" }) == "nobody has the role b"
}

test "of several missing roles, those in a series are refused first, and then the others in order" {
  expect tell(`{a:They} met {@b:them} and {c:them}.`, none, []) fails :missing_role("b")
  expect tell(`{a:They} met {@b:them}.`, none, []) fails :missing_role("a")
  expect tell(`{>b}To meet {a:them}, {@b:they} left.`, none, []) fails :missing_role("a")
}

fn refusal(values: [(Str, Str)] = [], unlisted: [(Str, Int)] = [], limit: Int? = none) -> Text {
  source = `{a:They} [assign] {title} to {b:them}.`
  tell(source, none, [dana], values: values, unlisted: unlisted, limit: limit) catch error {
    "{error}"
  }
}

test "a limit is refused first, then unlisted people, then a value, and then a role" {
  expect refusal(limit: 0) == "the limit on names is 0, and has to be at least 1"
  expect refusal(unlisted: [("b", 2)]) == "the role b has unlisted people, but nobody listed"
  expect refusal() == `no value is named title. If it's a role, write {title:they}`
  expect refusal(values: [("title", "Logo")]) == "nobody has the role b"
}

test "a markup error counts bytes, and its words say why" {
  (source, expected) = each(
    (`Café: {a:thier} turn`, "at byte 7: a role is followed by :they, :them, :their or :theirs"),
    ("Café: [share] it", "at byte 7: this verb has no subject to agree with"),
  )

  expect (tell(source, none, [dana]) catch error { "{error}" }) == expected
}
