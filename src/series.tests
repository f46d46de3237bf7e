import ./markup

// Writes each series as its roles, with a + if it has others.
fn found_in(source: Str) -> Text {
  tokens = markup.tokenize(source).map(((_, token)) => token)
  find_all(tokens)
    .map(
      series => series.roles.map(role => role.name).join("")
        + if series.has_others() { "+" } else { "" }
    )
    .join(" ")
}

test found_in {
  `{a:They} and {b:they} see {c:them} & {d:them}`  => "ab cd"
  `{a:They}, {b:they} AND {c:they}`                => "abc"
  `{a:They}, {b:they}, and {c:they}`               => "abc"
  `{a:They} and {b:they} and {c:they}`             => "abc"
  `{a:their} and {b:their} plan`                   => "ab"
  `{a:them}, and {b:them}`                         => "ab"
  `{a:they} and {b:they}, {c:they} said`           => "ab"
  `{a:they} and {b:they}, and {c:they} said`       => "ab"
  `{a:They} and the admins`                        => "a+"
  `{a:They} and {title}`                           => "a+"
  `{a:They}, {b:they}, and the admins`             => "ab+"
  `{a:them} and {b:their} team`                    => "a+"
  `{a:them}, {b:them} and the admins`              => "ab+"
  `{a:them}, {b:them}, {c:them}, & the admins`     => "abc+"
  `{a:them}, {b:them} and {title}`                 => "ab+"
  `{a:them} and {b:them}, {c:them} and the admins` => "abc+"
  `{a:them}, {b:them} and {c:them} and the admins` => "abc"
  `{a:them}, {b:them} and {c:they} left`           => ""
  `{a:them}, {b:them} and [wave]`                  => ""
  `{a:them}, {b:them} and {>}the admins left`      => ""
  `{a:their}, {b:their} and the admins' plans`     => ""
  `{a:they}, {b:they}`                             => ""
  `{a:they} {b:they}`                              => ""
  `{a:they} or {b:they}`                           => ""
  `{a:they}, and {b:they}`                         => ""
  `{a:them} and {b:they}`                          => ""
  `{a:them} and the admins`                        => ""
  `{a:they} android`                               => ""
  `{a:they} and [wave]`                            => ""
  `{a:they} and [do>] {a:they}`                    => ""
  `{a:them} and {b:theirs}`                        => ""
  `{a:they} and {b:their} and {c:their} teams`     => "a+"
  `{a:they}{>} and why`                            => ""
}

// What may stand between the two marks of a pair, and the word that it is, if it's just one.
table Between | text: Str     | word: Str {
  to_word     | " to "        | "to"
  shouted     | "\u{a0}TO \n" | "to"
  for_word    | " for "       | "for"
  accented    | " à "         | "à"
  capital     | " À "         | "à"
  hyphenated  | " vis-à-vis " | "vis-à-vis"
  abbreviated | " vs. "       | "vs."
  two_words   | " next to "   | ""
  after_comma | ", to "       | ""
  with_colon  | " to: "       | ""
  dash        | " - "         | ""
  blank       | " "           | ""
  value       | ` {word} `    | ""
  clause_mark | ` {>}to `     | ""
}

test "two objects are no series exactly when the same single word pairs each with another" {
  link = each(" and ", ", AND ", " & ")
  for before in Between.all {
    for after in Between.all {
      source = `{a:them}` + before.text + `{b:them}` + link + `{c:them}` + after.text + `{d:them}`
      are_pairs = not before.word.is_empty() and before.word == after.word
      expect (source, found_in(source)) == (source, if are_pairs { "" } else { "bc" })
    }
  }
}

test "pairs are four objects, with just two of them joined" {
  (source, expected) = each(
    (`{a:them} to {b:them} and {c:them} to {d:them} and {e:them} to {f:them}`, ""),
    (`{a:them} and {b:them} to {c:them} and {d:them} to {e:them} and {f:them}`, "ab ef"),
    (`{a:them} to {b:them}, {c:them} and {d:them} to {e:them}`, "bcd"),
    (`{a:them} to {b:them} and {c:them} and {d:them} to {e:them}`, "bcd"),
    (`{a:them} and {b:them} and {c:them} and {d:them}`, "abcd"),
    (`{a:them} to {b:them} and {c:their} to {d:them}`, "b+"),
    (`{a:they} to {b:them} and {c:them} to {d:them}`, "bc"),
    (`{a:them} to {b:them} and {c:them} to {d:their} team`, "bc"),
    (`{a:them} to {b:they} and {c:they} to {d:them}`, "bc"),
    (`{a:theirs} to {b:theirs} and {c:theirs} to {d:theirs}`, "bc"),
    (`{a} to {b:them} and {c:them} to {d}`, "bc"),
    (` to {b:them} and {c:them} to `, "bc"),
  )

  expect found_in(source) == expected
}

test "a subject after a series and a comma is its own" {
  tokens = markup.tokenize(`{a:they} and {b:they}, {c:they}`).map(((_, token)) => token)
  roles: List<Role> = [Role { name: "a" }, Role { name: "b" }]
  expect find_all(tokens) == [Series { first: 0, roles, ending: :last_role, is_followed: false }]
}

table Part   | markup: Str {
  a_subject  | `{a:they}`
  b_subject  | `{b:they}`
  a_object   | `{a:them}`
  b_owner    | `{b:their}`
  verb       | "[are]"
  and_word   | "and"
  comma      | ","
  other_word | "others"
}

fn spaced(parts: [Part], space: Str) -> Text { parts.map(part => space + part.markup).join("") }

test "any space does as well as a plain one" (parts: List<Part>) {
  space = each("\n", "  ", "\u{a0}", "\u{2009}", " \u{202f}")
  expect found_in(spaced(parts, space)) == found_in(spaced(parts, " "))
}

test "an and that comes before a clause mark joins nothing" (
  before: List<Part>,
  after: List<Part>,
) {
  first = spaced(before + [:a_subject, :and_word], " ")
  second = spaced(after, " ")
  whole = found_in("{first} {each(`{>}`, `{>a}`, `{<}`)}{second}")
  expect whole == "{found_in(first.trim_suffix("and"))} {found_in(second)}".trim()
}
