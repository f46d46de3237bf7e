import ./markup

// Writes each series as its roles, with a + if it has others.
fn found_in(source: Str) -> Text {
  tokens = markup.tokenize(source).map(((_, token)) => token)
  find_all(tokens)
    .map(
      series => series.roles.map(role => role.name).join("")
        + if series.has_others { "+" } else { "" }
    )
    .join(" ")
}

test found_in {
  `{a:They} and {b:they} see {c:them} & {d:them}`  => "ab cd"
  `{a:They}, {b:they} AND {c:they}`                => "abc"
  `{a:They}, {b:they}, and {c:they}`               => "abc"
  `{a:They} and {b:they} and {c:they}`             => "abc"
  `{a:their} and {b:their} plan`                   => "ab"
  `{a:them}, and {b:them}`                         => "ab"
  `{a:they} and {b:they}, {c:they} said`           => "ab"
  `{a:they} and {b:they}, and {c:they} said`       => "ab"
  `{a:They} and the admins`                        => "a+"
  `{a:They} and {title}`                           => "a+"
  `{a:They}, {b:they}, and the admins`             => "ab+"
  `{a:them} and {b:their} team`                    => "a+"
  `{a:them}, {b:them} and the admins`              => "ab+"
  `{a:them}, {b:them}, {c:them}, & the admins`     => "abc+"
  `{a:them}, {b:them} and {title}`                 => "ab+"
  `{a:them} and {b:them}, {c:them} and the admins` => "abc+"
  `{a:them}, {b:them} and {c:them} and the admins` => "abc"
  `{a:them}, {b:them} and {c:they} left`           => ""
  `{a:them}, {b:them} and [wave]`                  => ""
  `{a:them}, {b:them} and {>}the admins left`      => ""
  `{a:their}, {b:their} and the admins' plans`     => ""
  `{a:they}, {b:they}`                             => ""
  `{a:they} {b:they}`                              => ""
  `{a:they} or {b:they}`                           => ""
  `{a:they}, and {b:they}`                         => ""
  `{a:them} and {b:they}`                          => ""
  `{a:them} and the admins`                        => ""
  `{a:they} android`                               => ""
  `{a:they} and [wave]`                            => ""
  `{a:they} and [do>] {a:they}`                    => ""
  `{a:them} and {b:theirs}`                        => ""
  `{a:they} and {b:their} and {c:their} teams`     => "a+"
  `{a:they}{>} and why`                            => ""
}

test "a subject after a series and a comma is its own" {
  tokens = markup.tokenize(`{a:they} and {b:they}, {c:they}`).map(((_, token)) => token)
  roles: List<Role> = [Role { name: "a" }, Role { name: "b" }]
  expect find_all(tokens) == [Series { roles, has_others: false, first: 0, last: 2 }]
}

table Part   | markup: Str {
  a_subject  | `{a:they}`
  b_subject  | `{b:they}`
  a_object   | `{a:them}`
  b_owner    | `{b:their}`
  verb       | "[are]"
  and_word   | "and"
  comma      | ","
  other_word | "others"
}

fn spaced(parts: [Part], space: Str) -> Text { parts.map(part => space + part.markup).join("") }

test "any space does as well as a plain one" (parts: List<Part>) {
  space = each("\n", "  ", "\u{a0}", "\u{2009}", " \u{202f}")
  expect found_in(spaced(parts, space)) == found_in(spaced(parts, " "))
}

test "an and that comes before a clause mark joins nothing" (
  before: List<Part>,
  after: List<Part>,
) {
  first = spaced(before + [:a_subject, :and_word], " ")
  second = spaced(after, " ")
  whole = found_in("{first} {each(`{>}`, `{>a}`, `{<}`)}{second}")
  expect whole == "{found_in(first.trim_suffix("and"))} {found_in(second)}".trim()
}
