// Checks what must hold of any run of marks, with any number of participants in each role.
import retell { Participant, Template }
import /src/markup
import /src/series
import ./people { admins, james, mia, sam, team, tell }
import ./picks { Picks, pool }

table Part      | markup: Str {
  a_subject     | `{a:they}`
  a_object      | `{a:them}`
  a_owner       | `{a:their}`
  b_subject     | `{b:they}`
  b_object      | `{b:them}`
  b_owner       | `{b:theirs}`
  verb          | "[are]"
  inverted_verb | "[have>]"
  a_clause      | `{>a}`
  other_clause  | `{>}`
  clause_end    | `{<}`
  conjunction   | "and"
  comma         | ","
  full_stop     | "."
  new_sentence  | ". Then"
  closing_stop  | `.{<} Then`
}

fn has_sam(picks: Picks) -> Bool {
  picks.participants().any(participant => participant.id is "sam" | "team" | "admins")
}

// Leaves out each mark that has no subject to rely on, since few long runs would parse otherwise.
fn valid_markup(parts: [Part]) -> Text {
  var source = ""
  for part in parts {
    longer = "{source}{part.markup} "
    _ = Template.parse(longer + `{a:they}`) catch error {
      expect error.problem is :no_subject | :no_earlier_subject
      continue
    }

    source = longer
  }

  source + `{a:they}`
}

// Leaves Sam as the only one whom "he" could mean.
fn without_james(picks: Picks) -> List<Participant> {
  picks.participants().map(who => if who == james { mia } else { who })
}

test "the viewer is you once in each mention or series that includes them, and is never named" (
  parts: List<Part>,
  a: Picks,
  b: Picks,
) {
  source = valid_markup(parts)
  text = tell(source, "sam", without_james(a), without_james(b))

  var own_roles = List<Text>()
  if has_sam(a) { own_roles.push("a") }
  if has_sam(b) { own_roles.push("b") }

  var expected = own_roles.sum(role => source.count("\{{role}:"))
  for joined in series.find_all(markup.tokenize(source).map(((_, token)) => token)) {
    expected -= max(joined.roles.count(role => own_roles.has(role.name)) - 1, 0)
  }

  expect text.count("you") == expected
  expect not text.contains("Sam")
  expect not text.words().any(word => word.trim_suffix(",") is "he" | "him" | "his" | "himself")
  expect not tell(source, "zoe", a.participants(), b.participants()).contains("you")
}

// Nothing comes before the series, so anyone but the viewer has to be named in it.
test "joined marks tell each of their people exactly once" (a: Picks, b: Picks, c: Picks) {
  form = each("they", "them", "their", "theirs")
  source = each(`{a:?} and {b:?} & {c:?}`, `{a:?}, {b:?}, and {c:?}`).replace("?", form)
  everyone = a.participants() + b.participants() + c.participants()
  for viewer in ["sam", "zoe"] {
    text = tell(source, viewer, a.participants(), b.participants(), c.participants())
    has_viewer = viewer == "sam" and (has_sam(a) or has_sam(b) or has_sam(c))
    expect text.count("you") == if has_viewer { 1 } else { 0 }

    var rest = text.replace("the rest of", "")
    for who in pool {
      expect rest.count(who.name) == if everyone.has(who) and who.id != viewer { 1 } else { 0 }
      rest = rest.replace(who.name, "")
    }

    for word in rest.replace(",", " ").words() {
      expect word is "and" | "&" | "'s" | "'" | "you" | "your" | "yours"
    }
  }
}

test "objects have one reflexive if they include the whole subject, and otherwise none" (
  a: Picks,
  b: Picks,
  c: Picks,
) {
  before = each("", `{a:They} met. `, `{a:They} and {b:they} met. `)
  clause = each(`{c:They} [add] `, `{>c}To add `)
  (objects, people) = each(
    (`{a:them}`, a.participants()),
    (`{a:them} and {b:them}`, a.participants() + b.participants()),
  )

  subject = c.participants()
  for viewer in ["sam", "zoe"] {
    text = tell(before + clause + objects, viewer, a.participants(), b.participants(), subject)
    is_own_group = viewer == "sam"
      and subject.all(who => who == sam)
      and people.any(who => who.id is "team" | "admins")

    is_included = is_own_group or subject.all(who => people.has(who))
    expect (text, text.count("sel")) == (text, if is_included { 1 } else { 0 })
  }
}

// Puts an `@` in each mark whose bit is set, going round the bits if there are over 8 marks.
fn with_bodies(source: Str, bits: u8) -> Text {
  var marked = ""
  for at, part in source.split('{').list() {
    if at > 0 { marked.push('{') }
    if part.contains(":the") and (bits >> (at % 8)) % 2 == 1 { marked.push('@') }
    marked.add(part)
  }

  marked
}

expect with_bodies(`{a:they} {>a}[are] {b:theirs}`, 255) == `{@a:they} {>a}[are] {@b:theirs}`

test "an @ changes nothing for someone who's in no group" (
  parts: List<Part>,
  bits: u8,
  a: Picks,
  b: Picks,
) {
  source = valid_markup(parts)
  for viewer in ["zoe", "mia", "team"] {
    for limit in [none, some(1)] {
      expect tell(
        with_bodies(source, bits),
        viewer,
        a.participants(),
        b.participants(),
        limit: limit,
      ) == tell(source, viewer, a.participants(), b.participants(), limit: limit)
    }
  }
}

test "where every mark has an @, being a member changes nothing" (
  parts: List<Part>,
  a: Picks,
  b: Picks,
) {
  source = valid_markup(parts)
  text = tell(with_bodies(source, 255), "sam", a.participants(), b.participants())
  expect not text.contains("the rest of")
  expect text == tell(source, "sam", a.participants().map(emptied), b.participants().map(emptied))
}

fn emptied(who: Participant) -> Participant {
  if who.id is not "team" | "admins" { return who }
  Participant.group(who.id, who.name, who.pronouns, who.number, []).as_description()
}

test "joined marks tell nobody twice, whichever of them have an @" (a: Picks, b: Picks, bits: u8) {
  form = each("they", "them", "their", "theirs")
  source = with_bodies(`{a:?}, {b:?} and {a:?}`.replace("?", form), bits)
  text = tell(source, "sam", a.participants(), b.participants())

  var plain = List<Participant>()
  if source.contains(`{a:`) { plain += a.participants() }
  if source.contains(`{b:`) { plain += b.participants() }

  everyone = a.participants() + b.participants()
  is_you = everyone.has(sam) or plain.has(team) or plain.has(admins)
  expect text.count("you") == if is_you { 1 } else { 0 }
  for group in [team, admins] {
    expect text.count(group.name) == if everyone.has(group) { 1 } else { 0 }
    expect text.contains("the rest of {group.name}") == plain.has(group)
  }
}

// Everyone in b is in a too, so the `@` gives way for all of them.
test "an @ that gives way in a series changes nothing before or after it" (
  before: List<Part>,
  after: List<Part>,
  bits: u8,
  a: Picks,
  b: Picks,
) {
  joined = each(`{a:?} and {@b:?}`, `{@b:?} and {a:?}`).replace("?", each("they", "them", "their"))
  start = `{>b}To see {@b:them}, ` + with_bodies(valid_markup(before.last_items(3)), bits) + " ask "
  end = ` {>b}to see {b:them} or {@b:them}. Then ` + with_bodies(valid_markup(after), bits)
  both = a.participants() + b.participants()
  expect tell(start + joined + end, "sam", both, b.participants())
    == tell(start + joined.replace("@", "") + end, "sam", both, b.participants())
}

test "a refusal of any text points at a bracket" (source: Text) {
  _ = Template.parse(source) catch error {
    expect `{}[]`.has(source[error.at])
    return
  }
}
