# retell
A Stet package that rewrites one marked-up English sentence for each of its readers. It chooses among "you", names and pronouns, and keeps verbs, possessives and reflexives in agreement.

Add it to your project with `stet add DIR local/retell`, where DIR is this folder.

```stet
import local/retell { Event, Participant, Pronouns, Template }

fn main() {
  dana = Participant("dana", "Dana", Pronouns.she())
  team = Participant.group("design", "the design team", Pronouns.they(), :singular, ["mia", "sam"])
    .as_description()

  // The backticks keep Stet from reading the braces itself.
  sharing = Template.parse(`{actor:They} [have] shared {actor:their} folder with {guest:them}.`)
  event = Event(sharing, [("actor", dana), ("guest", team)])

  Console.print(event.text_for("dana"))
  Console.print(event.text_for("sam"))
  Console.print(event.text_for(none))
}
```

    You have shared your folder with the design team.
    Dana has shared her folder with you and the rest of the design team.
    Dana has shared her folder with the design team.

demo/main.stet prints a whole feed for four readers. `stet run demo/main.stet` builds and runs it.

## Markup
Write the sentence as if each participant were "they".

| Mark | What it is |
|-|-|
| `{role:they}` | A subject: you, Dana, she |
| `{role:them}` | An object: you, Dana, her. If it's also the subject: yourself, herself |
| `{role:their}`, `{role:theirs}` | A possessive: your, Dana's, her, and yours, Dana's, hers |
| `{role:They}`, `{role:Their}`, … | The same, with a capital |
| `[share]`, `[are]`, `[were]`, `[don't]` | A verb, which agrees with the latest subject. Past tenses and modals stay as they are |
| `[have>]` | A verb that comes before its subject: `[Have>] {a:they} left?` |
| `[found\|founds]` | A verb with both of its forms given, for one that the package refuses or gets wrong |
| `{title}` | A value, which is printed as it is. Use one for any text that comes from your users |
| `{{`, `}}`, `[[`, `]]` | A bracket |

A subject lasts until the next one, or the end of its sentence. The package doesn't parse the unmarked words, so three marks that print nothing say where the subject changes in some other way:

| Mark | From here, the subject is | Example | Reads |
|-|-|-|-|
| `{>role}` | That role | `{a:They} asked {b:them} {>b}to add {a:them}` | Dana asked Sam to add her |
| `{>}` | No participant | `{a:They} said {>}a virus hit {a:them}` | Dana said a virus hit her |
| `{<}` | The one before | `{a:They} [open] a file {b:they} [own]{<} and [edit] it` | You open a file Sam owns and edit it |

A verb is plural after `{a:They} and {b:they}` or `{a:They} and the admins`. If the subject begins with unmarked words, as `The admins and {a:they} agree` does, leave the verb unmarked.

## Calls
| Call | What it does |
|-|-|
| `Template.parse(markup)` | Checks a sentence, for use in any number of events. It fails with a `MarkupError`, which says where and why |
| `Participant(id, name, pronouns, number = :singular)` | A person or thing. Ids have to differ between people, things and groups |
| `Participant.group(id, name, pronouns, number, members)` | A group, with its members' ids. It's enough to list those who will be viewers |
| `participant.as_description()` | Lets a name such as "the admins" take a capital. Other names keep their case |
| `Pronouns.she()`, `.he()`, `.they()`, `.it()` | The usual pronouns. For others, write `Pronouns("xe", "xem", "xyr", "xyrs", "xemself")` |
| `Event(template, cast, values = [])` | Fills the roles and values, or fails with a `CastError`. Give a role more than once for "Dana and Sam", which Sam reads as "you and Dana" |
| `event.text_for(viewer)` | The sentence for the viewer with that id, or with `none`, for a bystander. It's plain text, so escape it before you put it in HTML |

Telling an event takes about a microsecond, even with a million members in a group. The time grows with the square of the marks in a single sentence, and reaches a second at about 9,000.

## What's proved
Given a mention, the subject of its clause and the mentions that are recent:
- A mention of the viewer alone is always a form of "you". A pronoun for a group or list that includes the viewer is one too, and any other participant's is their own.
- A third-person pronoun is only chosen for those who were recently mentioned, and never if another recent participant has that word among their pronouns. Those who are "you" don't count, and reflexives are exempt.
- A group is only a bare "you" if no other recent mention includes the viewer.
- A lone third party who was recently a subject or an owner isn't named again unless their pronoun is shared.
- An object is replaced by a reflexive exactly when it's the subject of its clause.
- The number that a mention gives its verb is the pronoun's if a pronoun is printed, and the name's if a name is. It's plural for "you" and for a list.

## What's only tested
- Reading the markup, finding each clause's subject and where sentences end, and so which mentions are recent.
- Conjugating verbs, checking the cast, and putting the sentence together.
- Capitals, and the wording of names, possessives and lists, including the "you" in "you and the rest of the team" and the reflexive in "herself and Sam".
- That a name comes before its pronoun even in "After adding herself, Dana left".

Besides examples, generated stories are compared with a plain model for every viewer, and generated markup is checked never to name the viewer. The indexes that tie an event's parts together are checked at run time.
