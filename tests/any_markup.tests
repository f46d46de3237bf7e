// Checks what must hold of any run of marks, with any number of participants in each role.
import retell { Participant, Template }
import ./people { admins, alex, dana, mia, sam, team, tell }

table Part      | markup: Str {
  a_subject     | `{a:they}`
  a_object      | `{a:them}`
  a_owner       | `{a:their}`
  b_subject     | `{b:they}`
  b_object      | `{b:them}`
  b_owner       | `{b:theirs}`
  verb          | "[are]"
  inverted_verb | "[have>]"
  a_clause      | `{>a}`
  other_clause  | `{>}`
  clause_end    | `{<}`
  conjunction   | "and"
  comma         | ","
  full_stop     | "."
  new_sentence  | ". Then"
  closing_stop  | `.{<} Then`
}

const pool: List<Participant> = [dana, mia, sam, alex, team, admins]

type Pick = Int where 0 <= it < 6
type Picks { first: Pick, others: List<Pick> }

fn Picks.participants(self) -> List<Participant> { ([@first] + @others).map(pick => pool[pick]) }

// Leaves out each mark that has no subject to rely on, since few long runs would parse otherwise.
fn valid_markup(parts: [Part]) -> Text {
  var source = ""
  for part in parts {
    longer = "{source}{part.markup} "
    _ = Template.parse(longer + `{a:they}`) catch error {
      expect error.problem is :no_subject | :no_earlier_subject
      continue
    }

    source = longer
  }

  source + `{a:they}`
}

test "the viewer is you once in each mention that includes them, and is never named" (
  parts: List<Part>,
  a: Picks,
  b: Picks,
) {
  source = valid_markup(parts)
  text = tell(source, "sam", a.participants(), b.participants())

  var expected = 0
  for (mark, picks) in [(`{a:`, a), (`{b:`, b)] {
    if picks.participants().any(participant => participant.id is "sam" | "team" | "admins") {
      expected += source.count(mark)
    }
  }

  expect text.count("you") == expected
  expect not text.contains("Sam")
  expect not text.words().any(word => word.trim_suffix(",") is "he" | "him" | "his" | "himself")
  expect not tell(source, "zoe", a.participants(), b.participants()).contains("you")
}

test "a refusal of any text points at a bracket" (source: Text) {
  _ = Template.parse(source) catch error {
    expect `{}[]`.has(source[error.at])
    return
  }
}
