// Makes up stories that use every kind of mark, for the model to retell.
import random

// `fan` and `fans` stand for a role's unlisted people. The last two are never cast, and are what a
// member gets for their group at an `@` mark.
pub table Who | label: Str | owner: Str | words: Str | is_description: Bool | members: Str
    | unlisted: Int {
  dana        | "Dana"       | "Dana's"       | "she her her hers herself"          | false | ""         | 0
  mia         | "Mia"        | "Mia's"        | "she her her hers herself"          | false | ""         | 0
  sam         | "Sam"        | "Sam's"        | "he him his his himself"            | false | ""         | 0
  alex        | "Alex"       | "Alex's"       | "they them their theirs themself"   | false | ""         | 0
  bot         | "deploy-bot" | "deploy-bot's" | "it it its its_own itself"          | false | ""         | 0
  kit         | "Kit"        | "Kit's"        | "ze hir hir hirs hirself"           | false | ""         | 0
  boss        | "the boss"   | "the boss's"   | "ze zir zir zirs zirself"           | true  | ""         | 0
  owls        | "Owls"       | "Owls'"        | "ey em eir eirs emselves"           | false | ""         | 0
  you         | `"You"`      | `"You"'s`      | "he him his his himself"            | false | ""         | 0
  files       | "the files"  | "the files'"   | "they them their theirs themselves" | true  | ""         | 0
  team        | "the team"   | "the team's"   | "they them their theirs themselves" | true  | "dana sam" | 0
  admins      | "the admins" | "the admins'"  | "they them their theirs themselves" | true  | "sam"      | 0
  fan         | ""           | ""             | ""                                  | false | ""         | 1
  fans        | ""           | ""             | ""                                  | false | ""         | 40
  team_body   | "the team"   | "the team's"   | "they them their theirs themselves" | true  | ""         | 0
  admins_body | "the admins" | "the admins'"  | "they them their theirs themselves" | true  | ""         | 0
}

pub const listed: List<Who> =
  Who.all.filter(who => who.unlisted == 0 and who is not :team_body | :admins_body)

// Those who fill a role. None is there twice.
pub type Role = List<Who>

pub data Mark { role: Role, is_body: Bool }

// One mark, or several that are joined by "and".
pub data Noun { marks: List<Mark>, has_last_comma: Bool, others: Others }
pub type Others = nobody | strangers | pals_of(Mark)

// "SUBJECT hand OBJECT the OWNER's key", or "do SUBJECT hand OBJECT what is OWNER's".
pub data Clause {
  subject: Noun,
  object: Noun,
  owner: Noun,
  has_key: Bool,
  is_capital: Bool,
  is_question: Bool,
  inner: Inner?,
}

// Each is followed by one more verb and object for the outer subject.
pub data Inner { kind: InnerKind, last_object: Mark }
pub type InnerKind = stated(Clause) | understood(Role, Noun) | impersonal(Noun)

// A sentence is a list of clauses, which may be empty.
pub type Story = List<List<Clause>>

// A story has few people, as a rule, so that they often meet themselves. One with crowds also has a
// few long roles that come up often, some with unlisted people. One with bodies has `@` marks,
// and always a group.
pub fn story(seed: u64, has_crowds: Bool, has_bodies: Bool = false) -> Story {
  var author = Author { rng: random.new(seed), people: listed, has_bodies }
  author.rng.shuffle(edit author.people)
  author.people.truncate(
    if author.one_in(8) {
      listed.size
    } else {
      2 + author.rng.below(if has_crowds { 5 } else { 3 })
    }
  )
  if has_bodies {
    author.people.push_unique(:team)
    if author.one_in(2) { author.people.push_unique(:admins) }
    author.rng.shuffle(edit author.people)
  }

  if has_crowds { author.add_crowds() }

  var sentences = Story()
  for _ in 0..1 + author.rng.below(5) {
    var clauses = List<Clause>()
    for _ in 0..author.rng.below(3) { clauses.push(author.clause(2)) }
    sentences.push(clauses)
  }

  sentences
}

type Author { rng: random.Rng, people: List<Who>, has_bodies: Bool, crowds: List<Role> = [] }

fn Author.one_in(edit self, odds: Int) -> Bool { @rng.below(odds) == 0 }

fn Author.add_crowds(edit self) {
  var long = @people.first_items(3 + @rng.below(3)).map(who => who)
  var crowds: List<Role> = [long]
  @rng.shuffle(edit long)
  crowds.push(long)
  for unlisted in [Who.fan, Who.fans] {
    if @one_in(2) { crowds.push(@role() + [unlisted]) }
  }

  @crowds = crowds
}

fn Author.role(edit self) -> Role {
  if not @crowds.is_empty() and @one_in(3) { return @crowds[@rng.below(@crowds.size)] }
  var role = Role()
  while role.is_empty() or @one_in(3) { role.push_unique(@people[@rng.below(@people.size)]) }
  role
}

fn Author.mark(edit self) -> Mark { Mark { role: @role(), is_body: @has_bodies and @one_in(2) } }

fn Author.noun(edit self, others: Others) -> Noun {
  var marks = List<Mark>()
  while marks.is_empty() or @one_in(4) { marks.push(@mark()) }
  Noun { marks, has_last_comma: @one_in(2), others: if @one_in(6) { others } else { :nobody } }
}

fn Author.clause(edit self, depth: Int) -> Clause {
  pals = Others.pals_of(@mark())
  with_subject = if @one_in(2) { pals } else { :strangers }
  var object = @noun(pals)
  if object.marks.size > 1 and @one_in(4) { object.others = :strangers }
  Clause {
    subject: @noun(with_subject),
    object,
    owner: @noun(:nobody),
    has_key: @one_in(2),
    is_capital: @one_in(3),
    is_question: @one_in(4),
    inner: if depth > 0 and @one_in(2) { @inner(depth - 1) } else { none },
  }
}

fn Author.inner(edit self, depth: Int) -> Inner {
  kind: InnerKind = match @rng.below(4) {
    0 => :stated(@clause(depth))
    1 => :impersonal(@noun(:nobody))
    else => :understood(@role(), @noun(:nobody))
  }

  Inner { kind, last_object: @mark() }
}
