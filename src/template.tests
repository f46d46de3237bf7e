fn subjects_of_verbs(source: Str) -> List<Size> {
  Template.parse(source).pieces
    .filter_map(piece => if piece is :verb(_, :slot(slot)) { slot } else { none })
}

test "a verb belongs to the latest subject" {
  expect subjects_of_verbs(`{a:They} [see] {b:them} and [wave] as {c:they} [leave]`) == [0, 0, 2]
}

test "a verb needs a subject in its own sentence" {
  before = each("", `{a:Their} team `, `Ask {a:them} to `, `{a:They} left. Others `)
  expect Template.parse("{before}[share]") fails MarkupError {
    at: before.size,
    problem: :no_subject,
  }
}

test "a subject lasts until the next one, or the end of its sentence" {
  slots = Template.parse(`{a:They} met {b:them} as {c:they} met {b:them}. Ask {c:them}`).slots
  expect slots.map(slot => if slot.subject is some(:role(role)) { role.name } else { "-" }).join("")
    == "aacc-"
}

test "mentions are recent for this sentence and the next" {
  slots =
    Template.parse(`{a:They} met {b:them}. {a:They} sat. {b:They} ate. Night fell. {a:They}`).slots
  expect slots.map(slot => slot.recent_from) == [0, 0, 0, 2, 4]
}
