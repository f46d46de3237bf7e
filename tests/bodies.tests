// At an `@` mark, a group is spoken of as a body, and doesn't stand for its members.
import retell { Participant, Pronouns }
import ./people { alex, dana, james, mia, sam, team, tell }

const jo = Participant("jo", "Jo", Pronouns.they())
const acme = Participant.group("acme", "Acme", Pronouns.it(), :singular, ["mia"])

const admins = Participant.group("admins", "the admins", Pronouns.they(), :plural, ["sam", "alex"])
  .as_description()

const posts = `{a:They} [post] to {@b:them}.`

test "a member who's the subject gets no reflexive for a body" {
  joins = `{a:They} [join] {@b:them}.`
  expect tell(joins, "sam", [sam], [team]) == "You join the team."
  expect tell(joins, each("dana", "zoe"), [sam], [team]) == "Sam joins the team."
  expect tell(joins.replace("@", ""), "sam", [sam], [team])
    == "You join yourself and the rest of the team."
}

test "a member is still you at another mark" {
  source = `{a:They} [remove] {b:them} from {@c:them}.`
  expect tell(source, "sam", [dana], [sam], [team]) == "Dana removes you from the team."
  expect tell(source, "dana", [dana], [sam], [team]) == "You remove Sam from the team."
}

test "a body has its own possessives, pronouns and verbs" {
  source = `{a:They} [post] in {@b:their} channel. The choice is {@b:theirs}.`
  expect tell(source, "sam", [dana], [team])
    == "Dana posts in the team's channel. The choice is theirs."

  renamed = `{@a:They} [were] renamed. {@a:They} [have] a new logo.`
  expect tell(renamed, "sam", [team]) == "The team was renamed. They have a new logo."
  expect tell(renamed, "mia", [acme]) == "Acme was renamed. It has a new logo."
  expect tell(`{@a:They} [rename] {@a:them}.`, "mia", [acme]) == "Acme renames itself."
}

test "a body shares its pronoun for its members too" {
  source = `{a:They} [send] {@b:them} {a:their} plan.`
  expect tell(source, "sam", [jo], [team]) == "Jo sends the team Jo's plan."
  expect tell(source, "sam", [jo], [sam, team]) == "Jo sends you and the team Jo's plan."
}

test "the role of an @ mark may hold anything" {
  expect tell(posts, "sam", [mia], [team, admins]) == "Mia posts to the team and the admins."
  expect tell(posts, "sam", [mia], [james]) == "Mia posts to James."
  expect tell(posts, "mia", [mia], [james, alex, jo], limit: 1) == "You post to James and 2 others."
  expect tell(posts, none, [mia]) fails :missing_role("b")
}

test "the viewer in person is still you at an @ mark" {
  expect tell(posts, "james", [mia], [james]) == "Mia posts to you."
  expect tell(posts, "mia", [mia], [mia]) == "You post to yourself."
  expect tell(posts, "sam", [mia], [team, sam]) == "Mia posts to you and the team."
  expect tell(posts, "sam", [sam], [team, sam]) == "You post to yourself and the team."
  expect tell(posts, "team", [mia], [team]) == "Mia posts to you."
}

const notifies = `{a:They} [notify] {b:them} and {@c:them}.`

test "a body doesn't overlap a member in a series" {
  expect tell(notifies, "sam", [mia], [sam], [team]) == "Mia notifies you and the team."
  expect tell(notifies, "dana", [mia], [sam], [team]) == "Mia notifies Sam and the team."
  expect tell(`{@a:They} & {b:they} [agree].`, "sam", [team], [sam]) == "The team & you agree."
}

test "marks that are told as one keep each group the way that it was marked" {
  expect tell(notifies, "sam", [mia], [jo, admins], [jo, team])
    == "Mia notifies you, Jo, the rest of the admins and the team."
}

test "a series that has a group both ways tells it once, and says you" {
  source = each(`{a:They} and {@a:they} [agree].`, `{@a:They} and {a:they} [agree].`)
  expect tell(source, "sam", [team]) == "You and the rest of the team agree."
  expect tell(source, none, [team]) == "The team agrees."
}

expect tell(`@{a:them}`, none, [team]) == "@the team"
