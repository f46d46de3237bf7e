// In `A to B and C to D`, the "and" joins two pairs, and not B and C.
import ./people { admins, alex, bot, dana, james, jo, mia, team, tell }
import ./picks { Picks, SmallLimit }

test "two pairs aren't run together for a viewer who's in both" {
  source = `{a:They} [add] {b:them} to {c:them} and {d:them} to {e:them}.`
  expect tell(source, "dana", [mia], [james], [team], [dana], [admins])
    == "Mia adds James to you and the rest of the team and you to the admins."
}

test "two pairs aren't run together by a count" {
  source = `{a:They} [add] {b:them} to {@c:them} and {d:them} to {@e:them}.`
  four = [dana, alex, bot, jo]
  expect tell(source, "jo", [mia], [james], [team], four, [admins], limit: 1)
    == "Mia adds James to the team and you, Dana and 2 others to the admins."
  expect tell(source, none, [mia], [james], [team], four, [admins], limit: 1)
    == "Mia adds James to the team and Dana and 3 others to the admins."
}

test "two pairs aren't run together by someone who's in both" {
  source = `{a:They} [introduce] {b:them} to {c:them}, and {c:them} to {b:them}.`
  expect tell(source, none, [mia], [james], [dana])
    == "Mia introduces James to Dana, and Dana to him."
}

test "two objects are still a series without the same word and a mark on each side" {
  (ending, expected) = each(("to review.", "to review."), (`for {e:them}.`, "for James."))
  source = `{a:They} [send] {d:them} to {b:them} and {c:them} ` + ending
  expect tell(source, "dana", [mia], [dana], [dana], [bot], [james])
    == "Mia sends deploy-bot to you {expected}"
}

test "other pairs are kept apart as README.md says" {
  pairs = `{b:them} out of {c:them} and {>}{<}{d:them} into {e:them}`
  source = `{a:They} [move] ` + pairs + `, and [thank] {a:them}.`
  expect tell(source, "dana", [mia], [james], [team], [dana], [admins])
    == "Mia moves James out of you and the rest of the team and you into the admins, and thanks herself."
  expect tell("Move " + pairs.replace(`{<}`, ""), "dana", [], [james], [team], [dana], [admins])
    == "Move James out of you and the rest of the team and you into the admins"
}

// "Plus" never joins marks, so each of them is told by itself around it.
test "whoever is in two pairs, each mark is told by itself and the author's words stay" (
  roles: [Picks; 4],
  limit: SmallLimit?,
) {
  link = each(" and ", ", & ")
  first = each(`{b:them} to {c:them}`, `{@b:them} to {@c:them}`)
  source = `{a:They} [add] ` + first + link + `{d:them} to {e:them}. {e:They} [thank] {c:them}.`
  [b, c, d, e] = roles.map(role => role.participants()) else panic("there are four roles")
  most = limit.map(names => Int(names))
  for viewer in ["sam", "mia", "zoe"] {
    apart = tell(source.replace(link, " plus "), viewer, [mia], b, c, d, e, limit: most)
    expect tell(source, viewer, [mia], b, c, d, e, limit: most) == apart.replace(" plus ", link)
  }
}
