// At an `@` mark, a group is spoken of as a body, and doesn't stand for its members.
import ./people { acme, admins, alex, dana, james, jo, mia, sam, team, tell }

const posts = `{a:They} [post] to {@b:them}.`

test "a member who's the subject gets no reflexive for a body" {
  joins = `{a:They} [join] {@b:them}.`
  expect tell(joins, "sam", [sam], [team]) == "You join the team."
  expect tell(joins, each("dana", "zoe"), [sam], [team]) == "Sam joins the team."
  expect tell(joins.replace("@", ""), "sam", [sam], [team])
    == "You join yourself and the rest of the team."
}

test "a member is still you at another mark" {
  source = `{a:They} [remove] {b:them} from {@c:them}.`
  expect tell(source, "sam", [dana], [sam], [team]) == "Dana removes you from the team."
  expect tell(source, "dana", [dana], [sam], [team]) == "You remove Sam from the team."
}

test "a body has its own possessives, pronouns and verbs" {
  source = `{a:They} [post] in {@b:their} channel. The choice is {@b:theirs}.`
  expect tell(source, "sam", [dana], [team])
    == "Dana posts in the team's channel. The choice is theirs."

  renamed = `{@a:They} [were] renamed. {@a:They} [have] a new logo.`
  expect tell(renamed, "sam", [team]) == "The team was renamed. They have a new logo."
  expect tell(renamed, "mia", [acme]) == "Acme was renamed. It has a new logo."
  expect tell(`{@a:They} [rename] {@a:them}.`, "mia", [acme]) == "Acme renames itself."
}

test "a body shares its pronoun for its members too" {
  source = `{a:They} [send] {@b:them} {a:their} plan.`
  expect tell(source, "sam", [jo], [team]) == "Jo sends the team Jo's plan."
  expect tell(source, "sam", [jo], [sam, team]) == "Jo sends you and the team Jo's plan."
}

test "the role of an @ mark may hold anything" {
  expect tell(posts, "sam", [mia], [team, admins]) == "Mia posts to the team and the admins."
  expect tell(posts, "sam", [mia], [james]) == "Mia posts to James."
  expect tell(posts, "mia", [mia], [james, alex, jo], limit: 1) == "You post to James and 2 others."
  expect tell(posts, none, [mia]) fails :missing_role("b")
}

test "the viewer in person is still you at an @ mark" {
  expect tell(posts, "james", [mia], [james]) == "Mia posts to you."
  expect tell(posts, "mia", [mia], [mia]) == "You post to yourself."
  expect tell(posts, "sam", [mia], [team, sam]) == "Mia posts to you and the team."
  expect tell(posts, "sam", [sam], [team, sam]) == "You post to yourself and the team."
  expect tell(posts, "team", [mia], [team]) == "Mia posts to you."
}

test "a body within the limit takes a place, as it does for a bystander" {
  viewer = each("sam", "zoe")
  expect tell(posts, viewer, [mia], [team, james, jo], limit: 1)
    == "Mia posts to the team and 2 others."
  expect tell(posts, viewer, [mia], [james, team, dana, jo], limit: 2)
    == "Mia posts to James, the team and 2 others."
  expect tell(`{@a:Their} plan`, viewer, [team], unlisted: [("a", 3)])
    == "The team and 3 others' plan"
}

test "a body past the limit is never hidden in a count from its members" {
  crowd = [james, dana, team, jo]
  expect tell(posts, none, [mia], crowd, limit: 1) == "Mia posts to James and 3 others."
  expect tell(posts, "sam", [mia], crowd, limit: 1) == "Mia posts to James, the team and 2 others."
  expect tell(posts, "sam", [mia], [team, admins, james], limit: 1)
    == "Mia posts to the team, the admins and James."
  expect tell(posts, "sam", [mia], [james, team], unlisted: [("b", 1)], limit: 1)
    == "Mia posts to James, the team and 1 other."
}

const notifies = `{a:They} [notify] {b:them} and {@c:them}.`

test "a body doesn't overlap a member in a series" {
  expect tell(notifies, "sam", [mia], [sam], [team]) == "Mia notifies you and the team."
  expect tell(notifies, "dana", [mia], [sam], [team]) == "Mia notifies Sam and the team."
  expect tell(`{@a:They} & {b:they} [agree].`, "sam", [team], [sam]) == "The team & you agree."
}

test "marks that are told as one keep each group the way that it was marked" {
  expect tell(notifies, "sam", [mia], [jo, admins], [jo, team])
    == "Mia notifies you, Jo, the rest of the admins and the team."
  expect tell(notifies, "sam", [mia], [admins], [team, jo, james], limit: 1)
    == "Mia notifies you, the rest of the admins, the team and 2 others."
}

test "a series that has a group both ways tells it once, and says you" {
  source = each(`{a:They} and {@a:they} [agree].`, `{@a:They} and {a:they} [agree].`)
  expect tell(source, "sam", [team]) == "You and the rest of the team agree."
  expect tell(source, none, [team]) == "The team agrees."
}

test "neither kind of mark earns the other a pronoun" {
  body_first = `{a:They} [rename] {@b:them}. {b:They} [have] a new logo.`
  expect tell(body_first, "sam", [mia], [team])
    == "Mia renames the team. You and the rest of the team have a new logo."
  expect tell(body_first, none, [mia], [team]) == "Mia renames the team. They have a new logo."

  people_first = `{a:They} [thank] {b:them} and [rename] {@b:them}.`
  expect tell(people_first, "sam", [mia], [team])
    == "Mia thanks you and the rest of the team and renames the team."
  expect tell(people_first, none, [mia], [team]) == "Mia thanks the team and renames them."
}

test "neither kind of mark keeps the other from a pronoun" {
  expect tell(`{a:They} met as {@a:they} grew. {a:They} like {@a:their} logo.`, "sam", [team])
    == "You and the rest of the team met as the team grew. You like their logo."
}

test "neither kind of mark earns the other a reflexive" {
  renames = `{a:They} [rename] {@b:them}.`
  expect tell(renames, "sam", [team], [team]) == "You and the rest of the team rename the team."
  expect tell(renames, "sam", [team], [team, mia])
    == "You and the rest of the team rename the team and Mia."
  expect tell(renames, "mia", [team], [team]) == "The team renames themselves."
  expect tell(`{@a:They} [thank] {a:them}.`, "sam", [team])
    == "The team thanks you and the rest of the team."
}

test "joined objects only hold a subject's group the way that it was marked" {
  source = `{a:They} and {@b:they} [add] {@b:them} & {a:them}.`
  expect tell(source, "sam", [mia], [team]) == "Mia and the team add themselves."
  expect tell(source.replace("@b:them", "b:them"), "sam", [mia], [team])
    == "Mia and the team add you and the rest of the team & her."
}

test "a list that's marked both ways is two lists only to a member of one of its groups" {
  source = `{a:They} met. {@a:They} won.`
  expect tell(source, "sam", [mia, team])
    == "You, Mia and the rest of the team met. Mia and the team won."
  expect tell(source, "mia", [mia, team]) == "You and the team met. You won."
  expect tell(source, "sam", [mia, james]) == "Mia and James met. They won."
  expect tell(source, "sam", [team], unlisted: [("a", 2)])
    == "You, the rest of the team and 2 others met. The team and 2 others won."
}

test "an understood subject goes by its role's latest mark" {
  asks = `{a:They} [ask] {@b:them} {>b}to rename {@b:them}.`
  expect tell(asks, each("sam", "zoe"), [mia], [team]) == "Mia asks the team to rename themselves."

  (source, expected) = each(
    (`Ask {@a:them} {>a}to thank {a:them}`, "Ask the team to thank you and the rest of the team"),
    (`Ask {a:them} {>a}to rename {@a:them}`, "Ask you and the rest of the team to rename the team"),
    (`{@a:They} won. {>a}Thank {@a:them}`, "The team won. Thank themselves"),
    (`{@a:They} told {b:them} {>a}to thank {@a:them}`, "The team told Mia to thank themselves"),
    (
      `{@a:They} told {a:them} {>a}to thank {a:them}`,
      "The team told you and the rest of the team to thank yourselves",
    ),
    (
      `{a:They} got {@a:their} OK {>a}to rename {@a:them}`,
      "You and the rest of the team got the team's OK to rename themselves",
    ),
    (`Ask {@a:them}, who {>a}[own] it`, "Ask the team, who owns it"),
  )

  expect tell(source, "sam", [team], [mia]) == expected
}

test "before its role's first mark, an understood subject is a body if all of the marks have an @" {
  source = `{>a}After renaming {@a:them}, {@a:they} left.`
  expect tell(source, each("sam", "zoe"), [team]) == "After renaming themselves, the team left."
  expect tell(source.replace("@a:they", "a:they"), "sam", [team])
    == "After renaming the team, you and the rest of the team left."
  expect tell(`{>a}To thank {b:them}`, "sam", [team], [team]) == "To thank yourselves"
}

test "an understood subject whose role has no mark goes as a plain mark does" {
  source = `{>a}Time to rename {@b:them}.`
  expect tell(source, "sam", [team], [team]) == "Time to rename the team."
  expect tell(source, none, [team], [team]) == "Time to rename themselves."
}

const both_ways = [`{b:them} and {@c:them}`, `{@c:them} and {b:them}`]

test "an understood subject takes a group whose @ gave way as a plain mark would" {
  joined = both_ways[each(0..2)]
  renaming = `{a:They} [thank] ` + joined + `, who {>c}[are] renaming {@c:them}.`
  expect tell(renaming, "mia", [dana], [acme], [acme])
    == "Dana thanks you and the rest of Acme, who are renaming Acme."
  expect tell(renaming, none, [dana], [acme], [acme]) == "Dana thanks Acme, who is renaming itself."

  introducing = `{a:They} [ask] ` + joined + ` {>c}to introduce {b:them}.`
  expect tell(introducing, "mia", [dana], [acme], [acme])
    == "Dana asks you and the rest of Acme to introduce yourselves."
}

test "an understood subject's other groups keep their own way" {
  source = "Ask " + both_ways[each(0..2)] + ` {>c}to thank {b:them} and {@a:them}.`
  asked = "Ask you, the rest of the team and the admins to thank"
  expect tell(source, "sam", [admins], [team], [team, admins]) == "{asked} yourselves."
  expect tell(source.replace("@a", "a"), "sam", [admins], [team], [team, admins])
    == "{asked} you, the rest of the team and the rest of the admins."
}

test "an @ that gives way is a plain mark to an understood subject before it too" {
  source = `{>c}After renaming {@c:them}, {b:they} and {@c:they} left.`
  expect tell(source, "mia", [], [acme], [acme])
    == "After renaming Acme, you and the rest of Acme left."
  expect tell(source, "mia", [], [dana], [acme]) == "After renaming itself, Dana and Acme left."
}

test "an understood subject is a body again after a later @ that doesn't give way" {
  (source, expected) = each(
    (`Ask {b:them} and {@c:them} to tell {@c:them} {>c}to rename {@c:them}`, "to tell Acme"),
    (`Ask {b:them} and {@c:their} staff {>c}to rename {@c:them}`, "and Acme's staff"),
  )

  expect tell(source, "mia", [], [acme], [acme])
    == "Ask you and the rest of Acme {expected} to rename itself"
}

expect tell(`@{a:them}`, none, [team]) == "@the team"
