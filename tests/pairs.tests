// In `A to B and C to D`, the "and" joins two pairs, and not B and C.
import retell { Event, Participant, Template }
import ./people { admins, alex, bot, dana, james, jo, mia, sam, team, tell }

// Mia is in a, and the others are in b, c, d and e.
fn told(source: Str, viewer: Str?, others: [List<Participant>], limit: Int? = none) -> Text {
  roles = ["b", "c", "d", "e"]
  var cast: List<(Str, Participant)> = [("a", mia)]
  for at, role in others {
    for participant in role { cast.push((roles[at], participant)) }
  }

  Event(Template.parse(source), cast, limit: limit).text_for(viewer)
}

test "two pairs aren't run together for a viewer who's in both" {
  source = `{a:They} [add] {b:them} to {c:them} and {d:them} to {e:them}.`
  expect told(source, "dana", [[james], [team], [dana], [admins]])
    == "Mia adds James to you and the rest of the team and you to the admins."
}

test "two pairs aren't run together by a count" {
  source = `{a:They} [add] {b:them} to {@c:them} and {d:them} to {@e:them}.`
  others: List<List<Participant>> = [[james], [team], [dana, alex, bot, jo], [admins]]
  expect told(source, "jo", others, limit: 1)
    == "Mia adds James to the team and you, Dana and 2 others to the admins."
  expect told(source, none, others, limit: 1)
    == "Mia adds James to the team and Dana and 3 others to the admins."
}

test "two pairs aren't run together by someone who's in both" {
  source = `{a:They} [introduce] {b:them} to {c:them}, and {c:them} to {b:them}.`
  expect tell(source, none, [mia], [james], [dana])
    == "Mia introduces James to Dana, and Dana to him."
}

test "two objects are still a series without the same word and a mark on each side" {
  (ending, expected) = each(("to review.", "to review."), (`for {e:them}.`, "for James."))
  source = `{a:They} [send] {d:them} to {b:them} and {c:them} ` + ending
  expect told(source, "dana", [[dana], [dana], [bot], [james]])
    == "Mia sends deploy-bot to you {expected}"
}

test "other pairs are kept apart as README.md says" {
  pairs = `{b:them} out of {c:them} and {>}{<}{d:them} into {e:them}`
  others: List<List<Participant>> = [[james], [team], [dana], [admins]]
  expect told(`{a:They} [move] ` + pairs + `, and [thank] {a:them}.`, "dana", others)
    == "Mia moves James out of you and the rest of the team and you into the admins, and thanks herself."
  expect told("Move " + pairs.replace(`{<}`, ""), "dana", others)
    == "Move James out of you and the rest of the team and you into the admins"
}

const pool: List<Participant> = [dana, mia, sam, alex, bot, team, admins]

type Pick = Int where 0 <= it < 7
type Picks { first: Pick, others: List<Pick> }
type SmallLimit = Int where 1 <= it <= 3

fn Picks.participants(self) -> List<Participant> { ([@first] + @others).map(pick => pool[pick]) }

// "Plus" never joins marks, so each of them is told by itself around it.
test "whoever is in two pairs, each mark is told by itself and the author's words stay" (
  roles: [Picks; 4],
  limit: SmallLimit?,
) {
  link = each(" and ", ", & ")
  first = each(`{b:them} to {c:them}`, `{@b:them} to {@c:them}`)
  source = `{a:They} [add] ` + first + link + `{d:them} to {e:them}. {e:They} [thank] {c:them}.`
  others = roles.map(role => role.participants())
  most = limit.map(names => Int(names))
  for viewer in ["sam", "mia", "zoe"] {
    apart = told(source.replace(link, " plus "), viewer, others, most)
    expect told(source, viewer, others, most) == apart.replace(" plus ", link)
  }
}
