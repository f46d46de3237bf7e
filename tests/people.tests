// The participants that the tests share, and a short way to tell a sentence about them.
import retell { Event, Participant, Pronouns, Template }

pub const dana = Participant("dana", "Dana", Pronouns.she())
pub const mia = Participant("mia", "Mia", Pronouns.she())
pub const sam = Participant("sam", "Sam", Pronouns.he())
pub const james = Participant("james", "James", Pronouns.he())
pub const alex = Participant("alex", "Alex", Pronouns.they())
pub const jo = Participant("jo", "Jo", Pronouns.they())
pub const bot = Participant("bot", "deploy-bot", Pronouns.it())
pub const files = Participant("files", "the files", Pronouns.they(), :plural).as_description()

pub const team = Participant.group("team", "the team", Pronouns.they(), :singular, ["dana", "sam"])
  .as_description()

pub const admins =
  Participant.group("admins", "the admins", Pronouns.they(), :plural, ["sam"]).as_description()

pub const acme = Participant.group("acme", "Acme", Pronouns.it(), :singular, ["mia"])

pub const five: List<Participant> = [dana, sam, mia, james, alex]

// There are enough that a test would run out of time if its work grew with their square.
pub fn fans() -> List<Participant> {
  List.filled_by(50_000, at => Participant("{at}", "Fan {at}", Pronouns.he()))
}

// Tells a sentence whose roles are a, b, c, d and e.
pub fn tell(
  source: Str,
  viewer: Str?,
  a: [Participant],
  b: [Participant] = [],
  c: [Participant] = [],
  d: [Participant] = [],
  e: [Participant] = [],
  values: [(Str, Str)] = [],
  unlisted: [(Str, Int)] = [],
  limit: Int? = none,
) -> Text {
  var cast = List<(Str, Participant)>()
  for (role, people) in [("a", a), ("b", b), ("c", c), ("d", d), ("e", e)] {
    for participant in people { cast.push((role, participant)) }
  }

  Event(Template.parse(source), cast, values, unlisted, limit).text_for(viewer)
}
