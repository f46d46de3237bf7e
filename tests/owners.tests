// A possessive after joined marks and an "and" is chosen as if their people were in one role.
import ./people { alex, dana, james, mia, sam, team, tell }
import ./picks { Picks, SmallLimit }

const reports = `{a:They} [report] {b:them} and {c:them}, and {d:their} posts are hidden.`

test "after joined objects, their isn't for anyone else" {
  expect tell(reports, none, [alex], [dana], [sam], [alex])
    == "Alex reports Dana and Sam, and Alex's posts are hidden."
  expect tell(reports, none, [team], [mia], [james], [team])
    == "The team reports Mia and James, and the team's posts are hidden."
}

test "after joined objects, their may be for just those people" {
  expect tell(reports, none, [mia], [dana], [sam], [dana, sam])
    == "Mia reports Dana and Sam, and their posts are hidden."
  expect tell(reports, none, [mia], [dana, james], [sam], [sam, james, dana])
    == "Mia reports Dana and James and Sam, and their posts are hidden."
}

test "after joined subjects, their isn't for anyone else" {
  source = `{a:They} joined. {b:They} and {c:they} and {a:their} team [agree].`
  expect tell(source, none, [alex], [dana], [sam])
    == "Alex joined. Dana and Sam and Alex's team agree."
  expect tell(`{a:They}, {b:they} and {a:their} team [agree].`, none, [alex], [sam])
    == "Alex, Sam and Alex's team agree."
}

test "marks that come to one person leave that person their pronoun" {
  expect tell(`{a:They}, {b:they} and {a:their} team [agree].`, none, [alex], [alex])
    == "Alex and their team agree."
}

test "joined marks that include the viewer go by you" {
  expect tell(reports, "dana", [alex], [dana], [sam], [alex])
    == "Alex reports you and Sam, and their posts are hidden."
  expect tell(reports, "dana", [mia], [dana], [sam], [dana, sam])
    == "Mia reports you and Sam, and your posts are hidden."
}

test "theirs after joined marks is for just those people too" {
  source = `{a:They} [rank] {b:them} and {c:them}, and {d:theirs} is first.`
  expect tell(source, none, [alex], [dana], [sam], [alex])
    == "Alex ranks Dana and Sam, and Alex's is first."
  expect tell(source, none, [mia], [dana], [sam], [dana, sam])
    == "Mia ranks Dana and Sam, and theirs is first."
}

// Each has two marks, and the one that can take their place.
table Marks    | joined: Str                            | single: Str {
  subjects     | `{b:They} and {c:they}`                | `{b:They}`
  subject_list | `{b:They}, {c:they}`                   | `{b:They}`
  objects      | `Ask {b:them} & {c:them}`              | `Ask {b:them}`
  object_list  | `Ask {b:them}, {c:them}`               | `Ask {b:them}`
  bodies       | `Ask {@b:them} and {@c:them}`          | `Ask {@b:them}`
  own_objects  | `{a:They} [ask] {b:them} and {c:them}` | `{a:They} [ask] {b:them}`
  independents | `See {b:theirs} and {c:theirs}`        | `See {b:theirs}`
}

fn after_link(text: Str, link: Str) -> Text {
  text.split_text(link).list().last() else panic("a split has a part")
}

test "a possessive after joined marks reads as it does after one role with all of their people" (
  a: Picks,
  b: Picks,
  c: Picks,
  limit: SmallLimit?,
) {
  set_time_limit(120s)

  // Roles are small, since marks that overlap are told as one in any case.
  (actor, first, second) = (a.one_or_two(), b.one_or_two(), c.one_or_two())
  both = first + second
  most = limit.map(names => Int(names))

  // No list is spelled out with a capital AND, so the possessive is all that comes after it.
  link = each(" AND ", ", AND ")
  for marks in Marks.all {
    for owner_mark in [`{d:their}`, `{@d:their}`, `{d:theirs}`] {
      // After these, a "theirs" makes another series of the marks than of the one role.
      if owner_mark == `{d:theirs}` and marks is :subject_list | :object_list | :independents {
        continue
      }

      joined = `{a:They} came. ` + marks.joined + link + owner_mark
      single = `{a:They} came. ` + marks.single + link + owner_mark
      for owner in [actor, first, second, both] {
        for viewer in ["sam", "zoe"] {
          text = tell(joined, viewer, actor, first, second, owner, limit: most)
          expected = tell(single, viewer, actor, both, [], owner, limit: most)
          expect (text, after_link(text, link)) == (text, after_link(expected, link))
        }
      }
    }
  }
}
