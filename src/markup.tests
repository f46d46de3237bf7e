test "markup is split into text and marks" {
  expect tokenize(`{actor:They} [share] it with {to_2:them}`) == [
    (0, :mention(RoleMark { role: Role { name: "actor" }, form: :subject, is_capital: true })),
    (12, :text(" ")),
    (13, :verb(Verb { plural: "share", singular: "shares" })),
    (20, :text(" it with ")),
    (29, :mention(RoleMark { role: Role { name: "to_2" }, form: :object, is_capital: false })),
  ]
}

expect tokenize("").is_empty()
expect tokenize(`é {{a}} [[b]]`) == [(0, :text(`é {a} [b]`))]
expect tokenize("[found|founds]") == [(0, :verb(Verb { plural: "found", singular: "founds" }))]
expect tokenize("['re| is]") == [(0, :verb(Verb { plural: "'re", singular: " is" }))]

test "a faulty mark is refused, with where and why" {
  (mark, problem) = each(
    (`{a:they`, MarkupProblem.unclosed_mark),
    ("[share", MarkupProblem.unclosed_mark),
    ("[go|goes and [share]", MarkupProblem.unclosed_mark),
    ("}", MarkupProblem.stray_bracket),
    ("]", MarkupProblem.stray_bracket),
    (`{:they}`, MarkupProblem.bad_name),
    (`{a b:they}`, MarkupProblem.bad_name),
    (`{>a:they}`, MarkupProblem.bad_name),
    (`{a b}`, MarkupProblem.bad_name),
    (`{@title}`, MarkupProblem.bad_name),
    (`{>@g}`, MarkupProblem.bad_name),
    (`{@>g}`, MarkupProblem.bad_name),
    (`{@@g:them}`, MarkupProblem.bad_name),
    (`{g@:them}`, MarkupProblem.bad_name),
    (`{@:them}`, MarkupProblem.bad_name),
    (`{g:@them}`, MarkupProblem.unknown_form),
    ("[@share]", MarkupProblem.bad_verb),
    (`{a:thier}`, MarkupProblem.unknown_form),
    (`{a:THEY}`, MarkupProblem.unknown_form),
    ("[]", MarkupProblem.bad_verb),
    ("[shares]", MarkupProblem.bad_verb),
    ("[a|b|c]", MarkupProblem.bad_verb),
    ("[share|]", MarkupProblem.bad_verb),
    ("[|shares]", MarkupProblem.bad_verb),
    ("[share| >]", MarkupProblem.bad_verb),
    ("[have>|has]", MarkupProblem.bad_verb),
  )

  expect tokenize("So {mark}") fails MarkupError { at: 3, problem }
}

test "any text reads back once its brackets are doubled" (text: Text) {
  var escaped = ""
  for c in text.chars {
    escaped.add(if c is '{' | '}' | '[' | ']' { "{c}{c}" } else { "{c}" })
  }

  expect tokenize("{escaped}.") == [(0, :text("{text}."))]
}
