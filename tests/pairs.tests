// In `A to B and C to D`, the "and" joins two pairs, and not B and C.
import retell { Event, Participant, Template }
import ./people { admins, alex, bot, dana, james, jo, mia, tell, team }

// Mia is in a, and the others are in b, c, d and e.
fn told(source: Str, viewer: Str?, others: [List<Participant>], limit: Int? = none) -> Text {
  roles = ["b", "c", "d", "e"]
  var cast: List<(Str, Participant)> = [("a", mia)]
  for at, role in others {
    for participant in role { cast.push((roles[at], participant)) }
  }

  Event(Template.parse(source), cast, limit: limit).text_for(viewer)
}

test "two pairs aren't run together for a viewer who's in both" {
  source = `{a:They} [add] {b:them} to {c:them} and {d:them} to {e:them}.`
  expect told(source, "dana", [[james], [team], [dana], [admins]])
    == "Mia adds James to you and the rest of the team and you to the admins."
}

test "two pairs aren't run together by a count" {
  source = `{a:They} [add] {b:them} to {@c:them} and {d:them} to {@e:them}.`
  others: List<List<Participant>> = [[james], [team], [dana, alex, bot, jo], [admins]]
  expect told(source, "jo", others, limit: 1)
    == "Mia adds James to the team and you, Dana and 2 others to the admins."
  expect told(source, none, others, limit: 1)
    == "Mia adds James to the team and Dana and 3 others to the admins."
}

test "two pairs aren't run together by someone who's in both" {
  source = `{a:They} [introduce] {b:them} to {c:them}, and {c:them} to {b:them}.`
  expect tell(source, none, [mia], [james], [dana])
    == "Mia introduces James to Dana, and Dana to him."
}

test "two objects are still a series without the same word and a mark on each side" {
  (ending, expected) = each(("to review.", "to review."), (`for {e:them}.`, "for James."))
  source = `{a:They} [send] {d:them} to {b:them} and {c:them} ` + ending
  expect told(source, "dana", [[dana], [dana], [bot], [james]])
    == "Mia sends deploy-bot to you {expected}"
}
