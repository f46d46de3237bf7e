// Checks what must hold of any count, from the printed words alone.
import ./people { bot, james, sam, tell }
import ./picks { Crowd, SmallLimit, pool }

fn tell_crowds(source: Str, viewer: Str, a: Crowd, b: Crowd, limit: Int?) -> Text {
  unlisted: List<(Str, Int)> = [("a", a.unlisted), ("b", b.unlisted)]
  tell(source, viewer, a.listed(), b.listed(), unlisted: unlisted, limit: limit)
}

test "a count and the rest of its list cover everyone once, and it never hides the viewer" (
  a: Crowd,
  b: Crowd,
  limit: SmallLimit,
) {
  source =
    each(`{a:?} and {b:?}`, `{a:?}, {b:?} & {a:?}`).replace("?", each("they", "them", "their"))
  everyone = pool.filter(who => a.listed().has(who) or b.listed().has(who))
  for viewer in ["sam", "zoe"] {
    text = tell_crowds(source, viewer, a, b, limit)
    (own, others) = (
      everyone.filter(who => who.includes(viewer)),
      everyone.filter(who => not who.includes(viewer)),
    )
    expect text.count("you") == if own.is_empty() { 0 } else { 1 }
    for group in own.filter(who => who.id != viewer) {
      expect text.count("the rest of {group.name}") == 1
    }

    counts = text.words().filter_map(word => word.to_int())
    named = others.sum(who => text.count(who.name))
    expect others.all(who => text.count(who.name) <= 1)
    expect (text, named + counts.sum()) == (text, others.size + a.unlisted + b.unlisted)

    if counts is [count] {
      expect text.cut_text(" and {count} other").1 is some("" | "s" | "'s" | "s'")
      expect named == min(limit, others.size)
      expect count > 1 or a.unlisted + b.unlisted == 1
    } else {
      expect counts.is_empty() and named <= limit + 1
    }
  }
}

test "a member reads an @ list as a bystander does, unless that would count their group" (
  a: Crowd,
  b: Crowd,
  limit: SmallLimit,
) {
  source = each(`{@a:?} and {@b:?}`, `{@a:?}, {@b:?} & {@a:?}`).replace("?", each("them", "their"))
  everyone = pool.filter(who => a.listed().has(who) or b.listed().has(who))
  text = tell_crowds(source, "sam", a, b, limit)
  expect not text.contains("the rest of")
  expect text.count("you") == if everyone.has(sam) { 1 } else { 0 }

  groups = everyone.filter(who => who.id is "team" | "admins")
  expect groups.all(group => text.count(group.name) == 1)

  shown = everyone.sum(who => text.count(who.name)) + text.count("you")
  counted = text.words().filter_map(word => word.to_int()).sum()
  expect (text, shown + counted) == (text, everyone.size + a.unlisted + b.unlisted)

  outsider = tell_crowds(source, "zoe", a, b, limit)
  if not everyone.has(sam) and groups.all(group => outsider.contains(group.name)) {
    expect text == outsider
  }
}

table Sentence    | markup: Str {
  a_alone         | `{a:They} met.`
  b_alone         | `{b:They} met.`
  joined          | `{a:They} and {b:they} met.`
  a_adds_b        | `{a:They} [add] {b:them}.`
  b_adds_both     | `{b:They} [add] {a:them} and {b:them}.`
  reflexive_first | `{>b}To amuse {b:them}, {a:they} sang.`
}

test "nobody has a pronoun until they've been named" (
  sentences: List<Sentence>,
  a: Crowd,
  b: Crowd,
  limit: SmallLimit,
) {
  before = sentences.last_items(5).map(sentence => sentence.markup).join(" ")
  (who, pronoun) = each((james, "He"), (bot, "It"))
  unlisted: List<(Str, Int)> = [("a", a.unlisted), ("b", b.unlisted)]
  text = tell(
    before + ` {c:They} left.`,
    "sam",
    a.listed(),
    b.listed(),
    [who],
    unlisted: unlisted,
    limit: limit,
  )
  expect text.ends_with(" {who.name} left.")
    or (text.ends_with(" {pronoun} left.") and text.contains(who.name))
}

test "a limit that no list reaches changes nothing" (
  sentences: List<Sentence>,
  a: Crowd,
  b: Crowd,
) {
  source = sentences.last_items(5).map(sentence => sentence.markup).join(" ")
  viewer = each("sam", "zoe")
  expect tell_crowds(source, viewer, a, b, pool.size) == tell_crowds(source, viewer, a, b, none)
}
