// Compares the package with a plain model of the rules in SPEC.md, README.md and NOTES.md. The
// model works from a story's structure, and the package from the same story written out as markup.
import retell { Event, Participant, Pronouns, Template }
import ./people { admins, alex, bot, dana, files, mia, sam, team }
import ./picks { SmallLimit }
import ./stories { Clause, Inner, Mark, Noun, Role, Story, Who, listed, story }

// These are in the order of a Who's words.
type Case = they | them | their | theirs

// Part of a story, as its author writes it and as the viewer reads it.
type Told { markup: Text = "", text: Text = "" }

fn Told.add(edit self, other: Told) {
  @markup.add(other.markup)
  @text.add(other.text)
}

fn plain(text: Str) -> Told { Told { markup: text, text } }
fn silent(markup: Str) -> Told { Told { markup } }

fn all_of(parts: [Told]) -> Told {
  var told = Told {}
  for part in parts { told.add(part) }
  told
}

// A verb is chosen from the printed words alone.
fn verb(markup: Str, plural: Str, singular: Str, subject: Str) -> Told {
  is_plural = subject.contains(" and ")
    or (subject.lower_ascii() is "you" | "yourself" | "yourselves" | "the files" | "the admins")
    or (subject.lower_ascii() is "they" | "them" | "themself" | "themselves")
    or (subject.lower_ascii() is "owls" | "ey" | "em" | "emselves")
  Told { markup, text: if is_plural { plural } else { singular } }
}

fn capital(text: Str) -> Text { text[..1].upper_ascii() + text[1..] }
fn role_name(role: Role) -> Text { role.map(who => who.name).join("_") }
fn has_all(whole: Role, part: Role) -> Bool { part.all(who => whole.has(who)) }
fn is_same(a: Role, b: Role) -> Bool { has_all(a, b) and has_all(b, a) }

table as_body(who: Who) -> Who {
  :team   => :team_body
  :admins => :admins_body
  else    => who
}

table as_cast(who: Who) -> Who {
  :team_body   => :team
  :admins_body => :admins
  else         => who
}

// A group that's there both ways stands for its members.
fn each_once(people: Role) -> Role {
  var role = Role()
  for who in people {
    role.push_unique(if people.has(as_cast(who)) { as_cast(who) } else { who })
  }

  role
}

// Whether the roles hold all of a subject between them, though no one of them does.
fn split(roles: [Role], subject: Role) -> Bool {
  has_all(each_once(roles.flat_map(role => role)), subject)
    and not roles.any(role => has_all(role, subject))
}

// Something that a pronoun could mean. `words` are those that this viewer might read for it.
type Meaning { people: Role, words: List<Text>, kind: Kind }

// A mark comes with those whom it mentions, and a count with those behind its list's reflexive.
type Kind = named | reflexive | mark(Role) | series | count(Role)

const they_words: List<Text> = ["they", "them", "their", "theirs"]

// A mark, and all the marks of its series.
type Written { mark: Mark, series: List<Mark> }

type Model {
  viewer: Who?,
  limit: Int?,
  last_sentence: List<Meaning> = [],
  this_sentence: List<Meaning> = [],
  // The words that each role last had as a subject or an object.
  latest: Map<Text, Text> = Map(),
  roles: List<Role> = [],
  // The marks so far, and those of the whole story.
  marks: List<Written> = [],
  all_marks: List<Written> = [],
}

fn Model.people(self, mark: Mark) -> Role {
  mark.role.map(who => {
    if mark.is_body and @is_you([who]) and @viewer != who { as_body(who) } else { who }
  })
}

// Everyone in a noun, or nobody if the noun has others who aren't known.
fn Model.known_people(self, noun: Noun) -> Role {
  if noun.others is :nobody { each_once(noun.marks.flat_map(mark => @people(mark))) } else { [] }
}

// A group that a series has both ways is told as at a plain mark.
fn Model.as_told(self, written: Written) -> Role {
  joined = written.series.flat_map(mark => @people(mark))
  @people(written.mark).map(who => if joined.has(as_cast(who)) { as_cast(who) } else { who })
}

fn Model.understood(self, role: Role) -> Role {
  if @marks.last_where(written => written.mark.role == role) is some(latest) {
    return @as_told(latest)
  }

  later = @all_marks.filter(written => written.mark.role == role)
  if later.is_empty() { return role }
  each_once(later.flat_map(written => @as_told(written)))
}

fn Model.is_you(self, role: Role) -> Bool {
  @viewer is some(viewer) and role.any(who => viewer == who or who.members.contains(viewer.name))
}

fn Model.is_viewer(self, role: Role) -> Bool { role is [only] and @viewer == only }

fn Model.words(self, role: Role) -> List<Text> {
  words = if @is_viewer(role) and role[0] is not :owls | :files | :admins {
    "you you your yours yourself"
  } else if @is_you(role) {
    "you you your yours yourselves"
  } else if role is [only] {
    only.words
  } else {
    "they them their theirs themselves"
  }

  words.words().map(word => word.replace("_", " "))
}

fn Model.recent(self) -> List<Meaning> { @last_sentence + @this_sentence }

fn Model.is_named(self, who: Who) -> Bool {
  @recent().any(meaning => meaning.people == [who] and meaning.kind is :named)
}

fn Model.is_clear(self, role: Role, word: Str) -> Bool {
  recent = @recent()
  recent.any(meaning => {
    needs_name = if meaning.kind is :count(own) { own } else { role }
    is_same(meaning.people, role) and needs_name.all(who => @is_named(who))
  }) and recent.all(meaning => is_same(meaning.people, role) or not meaning.words.has(word))
}

// Returns the part of an object that its subject makes reflexive.
fn Model.own_part(self, role: Role, subject: Role) -> Role {
  part = each_once(subject)
  if has_all(role, part) or (@is_viewer(part) and @is_you(role)) { part } else { [] }
}

// Returns those who are counted when a role is spelled out.
fn Model.counted(self, role: Role, own: Role) -> Role {
  others = role.filter(who => not own.has(who) and not @is_you([who]))
  names = others.filter(who => who.unlisted == 0)
  named = names.first_items(@limit else names.size)
  counted = others.filter(who => not named.has(who) and as_cast(who) == who)
  if counted is [only] and only.unlisted == 0 { [] } else { counted }
}

fn Model.spell_out(self, role: Role, case: Case, own: Role, is_capital: Bool) -> Text {
  var items = List<Text>()
  if not own.is_empty() { items.push(@words(own)[4]) }
  if @is_you(role) and not @is_you(own) { items.push(@words(role)[Int(case)]) }

  counted = @counted(role, own)
  named = role.filter(who => @viewer != who and not own.has(who) and not counted.has(who))
  can_take_capital = not items.is_empty() or named[0].is_description
  is_possessive = case is :their | :theirs
  for who in named {
    is_owner = is_possessive and (@is_you(role) or (who == named.last() and counted.is_empty()))
    name = if is_owner { who.owner } else { who.label }
    items.push(if @is_you([who]) { "the rest of {name}" } else { name })
  }

  match counted.sum(who => max(who.unlisted, 1)) {
    0 => {}
    1 => items.push(if is_possessive { "1 other's" } else { "1 other" })
    count => items.push(if is_possessive { "{count} others'" } else { "{count} others" })
  }

  last = items.pop() else panic("somebody is mentioned")
  text = if items.is_empty() { last } else { "{items.join(", ")} and {last}" }
  if is_capital and can_take_capital { capital(text) } else { text }
}

// Returns those of a role who were shown when it was recently told, or none if it wasn't. A
// reflexive also goes by a mark that had the role and others.
fn Model.shown_before(self, role: Role, is_reflexive: Bool) -> Role? {
  tellings = @recent().filter_map(meaning => match meaning.kind {
    :mark(shown) if is_same(meaning.people, role) => shown
    :mark(shown) if is_reflexive and has_all(meaning.people, role) => shown
    :series if is_same(meaning.people, role) => role
    else => none
  })

  if tellings.is_empty() { return none }
  role.filter(who => tellings.any(shown => shown.has(who)))
}

fn Model.behind_reflexive(self, own: Role) -> Role {
  if own.size <= 1 { return own }
  @shown_before(own, true) else own.filter(who => not @counted(own, []).has(who))
}

// Returns the words for one mark of this role, which is recent from then on.
fn Model.mention(edit self, role: Role, case: Case, subject: Role, is_capital: Bool) -> Text {
  own = if case is :them { @own_part(role, subject) } else { [] }
  word = @words(role)[Int(case)]
  if own.is_empty() and (@is_viewer(role) or @is_clear(role, word)) {
    has_count =
      @recent().any(meaning => is_same(meaning.people, role) and meaning.kind is :count(_))
    shown = if has_count {
      (@shown_before(role, false) else panic("it's known")).filter(who => @is_named(who))
    } else {
      role
    }

    @remember(role, shown, [], has_count)
    return if is_capital { capital(word) } else { word }
  }

  counted = @counted(role, own)
  behind = @behind_reflexive(own)
  shown = role.filter(who => if own.has(who) { behind.has(who) } else { not counted.has(who) })
  @remember(role, shown, own, not counted.is_empty())
  @spell_out(role, case, own, is_capital)
}

fn Model.remember(edit self, role: Role, shown: Role, own: Role, has_count: Bool) {
  @this_sentence.push(Meaning { people: role, words: @words(role), kind: :mark(shown) })
  if has_count {
    @this_sentence.push(Meaning { people: role, words: they_words, kind: :count(own) })
  }

  for who in shown.filter(who => who.unlisted == 0) {
    // One who's in a list can't be picked out of it by "you".
    words = if @is_you([who]) { [] } else { @words([who]) }
    kind: Kind = if own.has(who) { :reflexive } else { :named }
    @this_sentence.push(Meaning { people: [who], words, kind })
  }
}

fn Model.mark(edit self, mark: Mark, case: Case, subject: Role, is_capital: Bool = false) -> Told {
  text = @mention(@people(mark), case, subject, is_capital)
  Told { markup: @write_mark(mark, case, is_capital, text), text }
}

// Returns a mark's markup, and records the words that the viewer reads for it.
fn Model.write_mark(edit self, mark: Mark, case: Case, is_capital: Bool, text: Str) -> Text {
  name = role_name(mark.role)
  if case is :they | :them { @latest[name] = text }
  @roles.push_unique(mark.role)
  @marks.push(Written { mark, series: [] })
  keyword = if is_capital { capital(case.name) } else { case.name }
  "\{{if mark.is_body { "@" } else { "" }}{name}:{keyword}}"
}

fn Model.overlap(self, roles: [Role]) -> Bool {
  Who.all.any(who => roles.count(role => role.map(as_cast).has(who)) > 1)
    or roles.count(role => @is_you(role)) > 1
}

fn Model.noun(edit self, noun: Noun, case: Case, subject: Role, is_capital: Bool = false) -> Told {
  roles = noun.marks.map(mark => @people(mark))
  whole = each_once(roles.flat_map(role => role))
  own = if case is :them { @own_part(whole, subject) } else { [] }
  is_one_mark = @overlap(roles)
    or (case is :them and split(roles, subject))
    or not @counted(whole, own).is_empty()
  var parts = List<Told>()
  before = @this_sentence
  if is_one_mark {
    text = @mention(whole, case, subject, is_capital)
    for at, mark in noun.marks {
      markup = @write_mark(mark, case, is_capital and at == 0, text)
      parts.push(if at == 0 { Told { markup, text } } else { silent(markup) })
    }
  } else {
    for at, mark in noun.marks {
      parts.push(@mark(mark, case, subject, is_capital and at == 0))
    }
  }

  for at in @marks.size - noun.marks.size..@marks.size { @marks[at].series = noun.marks }

  match noun.others {
    :nobody => {}
    :strangers => parts.push(plain("some strangers"))
    :pals_of(mark) => {
      // The possessive is chosen as if the marks had been one, which they aren't for what follows.
      as_told = replace(edit @this_sentence, before)
      _ = @mention(whole, case, subject, is_capital)
      owner_from = @this_sentence.size
      parts.push(all_of([@mark(mark, :their, subject), plain(" pals")]))
      @this_sentence = as_told + @this_sentence[owner_from..]
    }
  }

  if parts is [only] { return only }

  words: List<Text> = if roles.any(role => @is_you(role)) {
    ["you", "your", "yours"]
  } else {
    they_words
  }

  if not is_one_mark or noun.others is not :nobody {
    @this_sentence.push(Meaning { people: @known_people(noun), words, kind: :series })
  }

  last_link = if noun.has_last_comma and parts.size > 2 { ", and " } else { " and " }
  var told = Told {}
  for at, part in parts {
    if at > 0 {
      link = if at == parts.size - 1 { last_link } else { ", " }
      told.add(if is_one_mark and at < roles.size { silent(link) } else { plain(link) })
    }

    told.add(part)
  }

  told
}

fn Model.clause(edit self, clause: Clause) -> Told {
  actors = @known_people(clause.subject)
  subject = @noun(clause.subject, :they, [], clause.is_capital)
  var told = if clause.is_question {
    all_of([verb("[do>]", "do", "does", subject.text), plain(" "), subject, plain(" hand ")])
  } else {
    all_of([subject, plain(" "), verb("[hand]", "hand", "hands", subject.text), plain(" ")])
  }

  told.add(@noun(clause.object, :them, actors))
  told.add(plain(if clause.has_key { " all of " } else { " what is " }))
  told.add(@noun(clause.owner, if clause.has_key { :their } else { :theirs }, actors))
  if clause.has_key { told.add(plain(" keys")) }

  if clause.inner is some(inner) {
    told.add(@inner(inner))
    told.add(all_of([plain(", then "), verb("[ask]", "ask", "asks", subject.text), plain(" ")]))
    told.add(@mark(inner.last_object, :them, actors, clause.is_capital))
  }

  told
}

fn Model.inner(edit self, inner: Inner) -> Told {
  words = match inner.kind {
    :stated(clause) => all_of([plain(" as "), @clause(clause)])
    :impersonal(object) =>
      all_of([silent(`{>}`), plain(" as rain hits "), @noun(object, :them, [])])
    :understood(role, object) => {
      @roles.push_unique(role)
      action = match @latest.get(role_name(role)) {
        some(printed) => all_of([plain(" who "), verb("[see]", "see", "sees", printed), plain(" ")])
        none => plain(" to see ")
      }

      all_of([silent("\{>{role_name(role)}}"), action, @noun(object, :them, @understood(role))])
    }
  }

  all_of([words, silent(`{<}`)])
}

fn Model.tell(edit self, story: Story) -> Told {
  var told = Told {}
  for sentence in story {
    told.add(plain("Now"))
    for clause in sentence { told.add(all_of([plain(" while "), @clause(clause)])) }
    told.add(plain(". "))
    @last_sentence = replace(edit @this_sentence, [])
  }

  told
}

// These are in the order of Who.
const everyone: List<Participant> = [
  dana,
  mia,
  sam,
  alex,
  bot,
  Participant("kit", "Kit", Pronouns("ze", "hir", "hir", "hirs", "hirself")),
  Participant("boss", "the boss", Pronouns("ze", "zir", "zir", "zirs", "zirself")).as_description(),
  Participant("owls", "Owls", Pronouns("ey", "em", "eir", "eirs", "emselves", :plural), :plural),
  Participant("you", "You", Pronouns.he()),
  files,
  team,
  admins,
]

fn expect_as_modeled(sentences: Story, limit: Int?) {
  var bystander = Model { viewer: none, limit }
  told = bystander.tell(sentences)

  names = bystander.roles.map(role_name)
  var cast = List<(Str, Participant)>(), unlisted = List<(Str, Int)>()
  for at, role in bystander.roles {
    for who in role {
      if who.unlisted > 0 {
        unlisted.push((names[at], who.unlisted))
      } else {
        cast.push((names[at], everyone[Int(who)]))
      }
    }
  }

  // The markup is compared too, so that a failure shows it.
  event = Event(Template.parse(told.markup), cast, unlisted: unlisted, limit: limit)
  expect Told { ..told, text: event.text_for(none) } == told
  for viewer in listed {
    var model = Model { viewer, limit, all_marks: bystander.marks }
    expect Told { ..told, text: event.text_for(viewer.name) } == model.tell(sentences)
  }
}

test "every viewer reads what the model says" (seed: u64) {
  set_time_limit(120s)
  expect_as_modeled(story(seed, false), none)
}

test "every viewer reads what the model says of a story with crowds" (
  seed: u64,
  limit: SmallLimit?,
) {
  set_time_limit(120s)
  expect_as_modeled(story(seed, true), limit.map(most => Int(most)))
}

test "every viewer reads what the model says of a story with @ marks" (seed: u64) {
  set_time_limit(120s)
  expect_as_modeled(story(seed, false, has_bodies: true), none)
}

test "every viewer reads what the model says of a story with crowds and @ marks" (
  seed: u64,
  limit: SmallLimit?,
) {
  set_time_limit(120s)
  expect_as_modeled(story(seed, true, has_bodies: true), limit.map(most => Int(most)))
}
