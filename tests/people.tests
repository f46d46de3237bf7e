// The participants that the tests share.
import retell { Event, Participant, Pronouns, Template }

pub const dana = Participant("dana", "Dana", Pronouns.she())
pub const mia = Participant("mia", "Mia", Pronouns.she())
pub const sam = Participant("sam", "Sam", Pronouns.he())
pub const james = Participant("james", "James", Pronouns.he())
pub const alex = Participant("alex", "Alex", Pronouns.they())
pub const jo = Participant("jo", "Jo", Pronouns.they())
pub const bot = Participant("bot", "deploy-bot", Pronouns.it())
pub const files = Participant("files", "the files", Pronouns.they(), :plural).as_description()

pub const team = Participant.group("team", "the team", Pronouns.they(), :singular, ["dana", "sam"])
  .as_description()

pub const admins =
  Participant.group("admins", "the admins", Pronouns.they(), :plural, ["sam"]).as_description()

pub const five: List<Participant> = [dana, sam, mia, james, alex]

// Tells a sentence whose roles are a, b, c and d.
pub fn tell(
  source: Str,
  viewer: Str?,
  a: [Participant],
  b: [Participant] = [],
  c: [Participant] = [],
  d: [Participant] = [],
  unlisted: [(Str, Int)] = [],
  limit: Int? = none,
) -> Text {
  var cast = List<(Str, Participant)>()
  for participant in a { cast.push(("a", participant)) }
  for participant in b { cast.push(("b", participant)) }
  for participant in c { cast.push(("c", participant)) }
  for participant in d { cast.push(("d", participant)) }
  Event(Template.parse(source), cast, unlisted: unlisted, limit: limit).text_for(viewer)
}
