import retell { Participant, Pronouns }
import ./people { acme, admins, alex, dana, mia, sam, team, tell }

const adds = `{a:They} [add] {b:them}.`
const says = `{a:They} [say] {a:they} [are] ready.`
const sends = `{a:They} [send] {b:them} {b:their} plan.`

test "an outsider reads a group's name, and the verb has the name's number" {
  expect tell(says, "mia", [team]) == "The team says they are ready."
  expect tell(says, "mia", [admins]) == "The admins say they are ready."
  expect tell(says, "sam", [acme]) == "Acme says it is ready."
}

test "a member is addressed as you" {
  expect tell(says, "sam", [team]) == "You and the rest of the team say you are ready."
  expect tell(sends, "sam", [mia], [team]) == "Mia sends you and the rest of the team your plan."
  expect tell(`{a:Their} plan`, "sam", [admins]) == "Your and the rest of the admins' plan"
}

test "a group's reflexive is plural" {
  expect tell(adds, "mia", [team], [team]) == "The team adds themselves."
  expect tell(adds, "sam", [team], [team]) == "You and the rest of the team add yourselves."
}

test "a viewer who acts on their own group is reflexive" {
  expect tell(adds, "dana", [dana], [team]) == "You add yourself and the rest of the team."
  expect tell(adds, "sam", [dana], [team]) == "Dana adds you and the rest of the team."
  expect tell(adds, "dana", [team], [dana]) == "You and the rest of the team add you."
}

test "a group isn't a bare you when that could mean the viewer, or another of their groups" {
  expect tell(sends, "dana", [dana], [team])
    == "You send yourself and the rest of the team your and the rest of the team's plan."
  expect tell(sends, "sam", [admins], [team]).ends_with("your and the rest of the team's plan.")
}

test "a viewer who's in a role several times over is you just once" {
  expect tell(adds, "sam", [mia], [team, dana, sam, admins])
    == "Mia adds you, the rest of the team, Dana and the rest of the admins."
}

test "a group only shares they for those outside it" {
  source = `{a:They} [send] {b:them} {a:their} plan.`
  expect tell(source, "mia", [alex], [team]) == "Alex sends the team Alex's plan."
  expect tell(source, "sam", [alex], [team])
    == "Alex sends you and the rest of the team their plan."
}

test "a group isn't a bare you when that could mean a series that it's in" {
  expect tell(`{a:They} and {b:they} [send] {a:their} plan.`, "sam", [team], [mia])
    .ends_with(" and Mia send your and the rest of the team's plan.")
  expect tell(`{a:They} and others [send] {a:their} plan.`, "sam", [team])
    .ends_with(" and others send your and the rest of the team's plan.")
}

fn staff_of(members: [Text]) -> Participant {
  Participant.group("all", "Staff", Pronouns.they(), :singular, members)
}

// This would run out of time if each event copied or compared the members.
test "a large group is quick to put in many events" {
  everyone = staff_of(List.filled_by(200_000, at => "user{at}"))
  for _ in 0..5000 {
    expect tell(adds, "user7", [mia], [everyone]) == "Mia adds you and the rest of Staff."
  }
}

test "a group of any size has just its members, and is the same group in any order" {
  members = List.filled_by(each(1, 1000, 1001), at => "user{at}")
  staff = staff_of(members)
  reversed = staff_of(members.reversed())
  expect tell(adds, "user0", [staff], [reversed]) == "You and the rest of Staff add yourselves."
  expect tell(adds, "mia", [staff], [reversed]) == "Staff adds themselves."
  expect tell(adds, "mia", [staff], [staff_of(members[1..])]) fails :conflicting_id("all")
}
