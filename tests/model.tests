// Compares the package with a plain model of the rules in SPEC.md and NOTES.md. The model works
// from a story's structure, and the package from the same story written out as markup.
import retell { Event, Participant, Template }
import ./people { admins, alex, bot, dana, files, mia, sam, team }

table Who | label: Str   | owner: Str    | words: Str                          | is_plural: Bool | members: Str {
  dana    | "Dana"       | "Dana's"      | "she her her hers herself"          | false           | ""
  mia     | "Mia"        | "Mia's"       | "she her her hers herself"          | false           | ""
  sam     | "Sam"        | "Sam's"       | "he him his his himself"            | false           | ""
  alex    | "Alex"       | "Alex's"      | "they them their theirs themself"   | false           | ""
  files   | "the files"  | "the files'"  | "they them their theirs themselves" | true            | ""
  team    | "the team"   | "the team's"  | "they them their theirs themselves" | false           | "dana sam"
  admins  | "the admins" | "the admins'" | "they them their theirs themselves" | true            | "sam"
}

// These are in the order of a Who's words.
type Case = they | them | their | theirs

// "SUBJECT hand OBJECT OWNER's key", or without the key, "SUBJECT hand OBJECT OWNER's".
type Clause { subject: Who, object: Who, owner: Who, has_key: Bool, ends_sentence: Bool }

fn markup(story: [Clause]) -> Text {
  var text = "Now "
  for clause in story {
    text.add("\{{clause.subject.name}:they} [hand] \{{clause.object.name}:them} ")
    text.add("\{{clause.owner.name}:{if clause.has_key { "their} key" } else { "theirs}" }}")
    text.add(if clause.ends_sentence { ". Now " } else { " while " })
  }

  text
}

type Model { viewer: Who?, last_sentence: List<Who> = [], this_sentence: List<Who> = [] }

fn Model.is_you(self, who: Who) -> Bool {
  @viewer is some(viewer) and (viewer == who or who.members.contains(viewer.name))
}

fn Model.words(self, who: Who) -> List<Str> {
  if not @is_you(who) { return who.words.words().list() }
  reflexive = if @viewer == who and not who.is_plural { "yourself" } else { "yourselves" }
  ["you", "you", "your", "yours", reflexive]
}

fn Model.refer_to(self, who: Who, case: Case, subject: Who) -> Text {
  word = @words(who)[Int(case)]
  if case == :them and who == subject { return @words(who)[4] }
  if @viewer == who { return word }

  recent = @last_sentence + @this_sentence
  if recent.has(who) and recent.all(other => other == who or not @words(other).has(word)) {
    return word
  }

  name = if case is :they | :them { who.label } else { who.owner }
  if not @is_you(who) { return name }
  "{if case == :them and @viewer == subject { "yourself" } else { word }} and the rest of {name}"
}

fn Model.say(edit self, who: Who, case: Case, subject: Who) -> Text {
  text = @refer_to(who, case, subject)
  @this_sentence.push(who)
  text
}

fn modeled(story: [Clause], viewer: Who?) -> Text {
  var model = Model { viewer }, text = "Now "
  for clause in story {
    subject = model.say(clause.subject, :they, clause.subject)
    object = model.say(clause.object, :them, clause.subject)
    owner = model.say(clause.owner, if clause.has_key { :their } else { :theirs }, clause.subject)

    // The verb is chosen from the printed words alone.
    is_plural = subject.starts_with("you") or subject is "they" | "the files" | "the admins"
    text.add("{subject} {if is_plural { "hand" } else { "hands" }} {object} {owner}")
    if clause.has_key { text.add(" key") }
    text.add(if clause.ends_sentence { ". Now " } else { " while " })
    if clause.ends_sentence { model.last_sentence = replace(edit model.this_sentence, []) }
  }

  text
}

const everyone: List<Participant> = [dana, mia, sam, alex, bot, files, team, admins]

test "every viewer reads what the model says" (story: List<Clause>) {
  var cast = List<(Str, Participant)>()
  for participant in everyone { cast.push((participant.id, participant)) }

  event = Event(Template.parse(markup(story)), cast)
  expect event.text_for(none) == modeled(story, none)
  for viewer in Who.all { expect event.text_for(viewer.name) == modeled(story, viewer) }
}
