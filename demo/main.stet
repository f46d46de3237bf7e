// A program that uses the package. It prints one activity feed as four people would read it.
import retell { Event, Participant, Pronouns, Template }

fn feed() -> List<Event> {
  dana = Participant("dana", "Dana", Pronouns.she())
  mia = Participant("mia", "Mia", Pronouns.she())
  alex = Participant("alex", "Alex", Pronouns.they())
  team = Participant.group("design", "the design team", Pronouns.they(), :singular, ["dana", "mia"])
    .as_description()

  sharing = Template.parse(`{actor:They} [shared] {owner:their} folder with {guest:them}.`)
  assigning = Template.parse(`{actor:They} [have] assigned {assignee:them} to "{task}".`)
  asking =
    Template.parse(`{actor:They} [want] {helper:them} {>helper}to check {actor:their} draft.`)
  finishing = Template.parse(`{actor:They} [say] {actor:they} [are] done.`)
  liking = Template.parse(`{likers:They} [like] the logo.`)
  joining = Template.parse(`{actor:They} [have] joined {@group:them}.`)
  likers = [("likers", alex), ("likers", dana), ("likers", mia)]

  [
    Event(sharing, [("actor", dana), ("owner", dana), ("guest", team)]),
    Event(assigning, [("actor", alex), ("assignee", mia), ("assignee", alex)], [("task", "Logo")]),
    Event(asking, [("actor", dana), ("helper", mia)]),
    Event(finishing, [("actor", alex)]),
    Event(finishing, [("actor", team)]),
    Event(liking, likers, unlisted: [("likers", 47)], limit: 1),
    Event(joining, [("actor", mia), ("group", team)]),
  ]
}

fn main() {
  events = feed()
  for viewer in ["dana", "mia", "alex", "zoe"] {
    Console.print("For {viewer}:")
    for event in events { Console.print("  {event.text_for(viewer)}") }
  }
}
