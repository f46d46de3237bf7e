// A possessive after joined marks and an "and" is chosen as if their people were in one role.
import ./people { alex, dana, james, mia, sam, team, tell }

const reports = `{a:They} [report] {b:them} and {c:them}, and {d:their} posts are hidden.`

test "after joined objects, their isn't for anyone else" {
  expect tell(reports, none, [alex], [dana], [sam], [alex])
    == "Alex reports Dana and Sam, and Alex's posts are hidden."
  expect tell(reports, none, [team], [mia], [james], [team])
    == "The team reports Mia and James, and the team's posts are hidden."
}

test "after joined objects, their may be for just those people" {
  expect tell(reports, none, [mia], [dana], [sam], [dana, sam])
    == "Mia reports Dana and Sam, and their posts are hidden."
  expect tell(reports, none, [mia], [dana, james], [sam], [sam, james, dana])
    == "Mia reports Dana and James and Sam, and their posts are hidden."
}

test "after joined subjects, their isn't for anyone else" {
  source = `{a:They} joined. {b:They} and {c:they} and {a:their} team [agree].`
  expect tell(source, none, [alex], [dana], [sam])
    == "Alex joined. Dana and Sam and Alex's team agree."
  expect tell(`{a:They}, {b:they} and {a:their} team [agree].`, none, [alex], [sam])
    == "Alex, Sam and Alex's team agree."
}

test "marks that come to one person leave that person their pronoun" {
  expect tell(`{a:They}, {b:they} and {a:their} team [agree].`, none, [alex], [alex])
    == "Alex and their team agree."
}

test "joined marks that include the viewer go by you" {
  expect tell(reports, "dana", [alex], [dana], [sam], [alex])
    == "Alex reports you and Sam, and their posts are hidden."
  expect tell(reports, "dana", [mia], [dana], [sam], [dana, sam])
    == "Mia reports you and Sam, and your posts are hidden."
}
