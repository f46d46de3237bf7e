# retell
An activity feed has to say "You shared your folder" to Dana, and "Dana shared her folder" to everyone else. With this Stet package you write that sentence once, and it words it for each reader. It chooses among "you", names and pronouns, and keeps verbs, possessives and reflexives in agreement. It only knows English.

## Telling an event
Add the package to your project with `stet add DIR local/retell`, where DIR is this folder. Then parse a sentence into a `Template`, fill its roles to make an `Event`, and ask for each reader's text.

```stet
import local/retell { Event, Participant, Pronouns, Template }

fn main() {
  dana = Participant("dana", "Dana", Pronouns.she())
  team = Participant.group("design", "the design team", Pronouns.they(), :singular, ["mia", "sam"])
    .as_description()

  // The backticks keep Stet from reading the braces itself.
  sharing = Template.parse(`{actor:They} [have] shared {actor:their} folder with {guest:them}.`)
  event = Event(sharing, [("actor", dana), ("guest", team)])

  Console.print(event.text_for("dana"))
  Console.print(event.text_for("sam"))
  Console.print(event.text_for(none))
}
```

    You have shared your folder with the design team.
    Dana has shared her folder with you and the rest of the design team.
    Dana has shared her folder with the design team.

To see a whole feed as four people read it, run `stet run demo/main.stet`.

| Call | What it does |
|-|-|
| `Template.parse(markup)` | It checks a sentence, for use in any number of events. It fails with a `MarkupError`, which says where and why. |
| `Participant(id, name, pronouns, number = :singular)` | It makes a person or a thing. Ids have to differ between people, things and groups. |
| `Participant.group(id, name, pronouns, number, members)` | It makes a group from its members' ids. It's enough to list those who will be readers. |
| `participant.as_description()` | It lets a name such as "the admins" take a capital. Other names keep their case. |
| `Pronouns.she()`, `.he()`, `.they()`, `.it()` | These are the usual pronouns. For others, write `Pronouns("xe", "xem", "xyr", "xyrs", "xemself")`, and add `:plural` for "xe are". |
| `Event(template, cast, values = [], unlisted = [], limit = none)` | It fills the roles and values, or fails with a `CastError`. Give a role more than once to get a list, such as "Dana and Sam". |
| `event.text_for(viewer)` | It returns the sentence for the reader with that id, or with `none`, for a bystander. That's plain text, so escape it before you put it in HTML. |

## Writing the sentence
Write it as if each participant were "they", and mark the words that can change.

| Mark | What it is |
|-|-|
| `{role:they}` | This is a subject: you, Dana, she. |
| `{role:them}` | This is an object: you, Dana, her. If it includes the subject, it has a reflexive: herself, or herself and Sam. |
| `{role:their}`, `{role:theirs}` | These are possessives: your, Dana's, her, and yours, Dana's, hers. |
| `{role:They}`, `{role:Their}`, … | These are the same, with a capital. |
| `[share]`, `[are]`, `[were]`, `[don't]` | A verb agrees with the latest subject. Past tenses and modals stay as they are. |
| `[have>]` | This verb comes before its subject, as in `[Have>] {a:they} left?` |
| `[found\|founds]` | This gives both forms, for a verb that the package refuses or gets wrong. |
| `{title}` | A value is printed as it is. Use one for any text that comes from your users. |
| `{{`, `}}`, `[[`, `]]` | Each of these prints a bracket. |

### Clauses
A subject lasts until the next one, or the end of its sentence. The package doesn't parse the unmarked words, so three marks that print nothing tell it where the subject changes in some other way.

| Mark | From here, the subject is | Example | Reads |
|-|-|-|-|
| `{>role}` | That role | `{a:They} asked {b:them} {>b}to add {a:them}` | Dana asked Sam to add her |
| `{>}` | No participant | `{a:They} said {>}a virus hit {a:them}` | Dana said a virus hit her |
| `{<}` | The one before | `{a:They} [open] a file {b:they} [own]{<} and [edit] it` | You open a file Sam owns and edit it |

### Series
Marks of one form that are joined by "and" or "&", with any commas, are a series. A series takes a plural verb and goes by "they", as a list in one role does. It may end in unmarked words, as in `{a:They} and the admins` or `{a:them} and {a:their} team`.

Nobody is told twice in a series. If its marks overlap, they're told as one mark, so with Dana in both roles, `{a:They} and {b:they} [were] told` reads "Dana was told".

Two pairs aren't a series. In four objects of the shape `A to B and C to D`, with any one word for both "to"s, B and C are each told by themselves.

### Groups
A member reads their group as "you and the rest of the team". Sometimes you mean the group as a body, as in "You join the team". For that, put `@` just before the role: `{a:They} [join] {@g:them}`. An `@` only changes how a group's members read that group, so a reader who's in the role in person is still "you".

### Crowds
An event can have a limit on the names in a list, and a role can have a number of further people who aren't listed. Either can end a list in a count. A reader who's listed is always shown, and doesn't use up the limit.

```stet
import local/retell { Event, Participant, Pronouns, Template }

fn main() {
  dana = Participant("dana", "Dana", Pronouns.she())
  sam = Participant("sam", "Sam", Pronouns.he())

  liking = Template.parse(`{likers:They} [like] the logo.`)
  cast = [("likers", dana), ("likers", sam)]
  event = Event(liking, cast, unlisted: [("likers", 12_402)], limit: 1)

  Console.print(event.text_for(none))
  Console.print(event.text_for("sam"))
}
```

    Dana and 12,403 others like the logo.
    You, Dana and 12,402 others like the logo.

NOTES.md has the finer rules for all of these.

## Limits
The package can't see that these cases have gone wrong, so it gives no error for most of them.

**Sentence ends.** If the package misses one, the subject lasts too long, and "Reply to her" becomes "Reply to herself".
- A line break, "…", or a full stop that an HTML tag follows ends no sentence. Begin the next one with `{>}`.
- An initial or a known abbreviation only ends a sentence before a mention or a marked verb with a capital. Otherwise begin the next one with `{>}`, as in `{a:They} left at 3 p.m. {>}Ask {a:them}`. The known ones are Mr., Mrs., Ms., Mx., Dr., Prof., St., No., vs., shortened months such as Jan., and initials such as "U.S.".
- Any other abbreviation ends a sentence if a capital, a digit or a value follows, as in `approx. {count}`. Make the space after it a no-break one.

**Verbs.**
- A Markdown link's square brackets are read as a verb, so `[link](/x)` can become "links(/x)". Write `[[link]](/x)`.
- After `{>role}`, a verb agrees with that role's latest object, which may be "them". If it belongs to an earlier subject, go back with `{<}`, as in `{a:They} [say] {>}it hit {a:them}{<} and [need] help`.

**Series.**
- "Or" joins nothing, so a reader who's in both roles gets "you or you". The markup has no way round that.
- An "and" after a subject may be taken for a series when it begins another clause. Put `{>}` next to it, as in `Where [are>] {a:they} and {>}why?`
- Subjects aren't joined if unmarked words come before their "and", or before one of their marks. Leave the verb unmarked, with `{>}` before it, as in `The admins and {a:they} {>}thank {a:them}`.
- Pairs of any other shape are taken for a series, and some casts run them together. Put `{>}{<}` after the "and", as in `{a:They} [move] {b:them} out of {g:them} and {>}{<}{c:them} into {h:them}`, or just `{>}` if the sentence has no marked subject.
- Joined possessives are no series if they end another one, or have only commas between them. So `{c:They} and {a:their} and {b:their} teams` can give "your and your teams". Use one role for them all.
- A list can be a bare "you" inside a series. After "You and Dana met Mia", "You and James left" may include Dana. Put the whole series' people in one role.

**Names and pronouns.**
- Two participants with one name aren't told apart, as in "Dana adds Dana". The markup has no way round that, so pass names that differ.
- A name that's just a form of "you" goes between quotes, as in `"You" deleted your folder`. No other does, so "You Zhang", "He", "IT" or a lookalike of "You" can be misread. Check the names that your users type.
- Typed pronouns keep their capitals, and I/me/my is accepted, as in "Kit shares Her file" and "Kit shares my file". Check those too, since only blanks and forms of "you" are refused.
- "The rest of the team" keeps nobody from "they", so "You and the rest of the team met Jo. They are late" is about Jo. If the group can have an `@`, Jo is named again.

**Crowds.**
- Someone who was only counted can get a reflexive, as in "Mia asks James and 2 others to introduce herself". Leave the limit off such an event.
- Unlisted people are taken to be in no other role, so a crowd that's in two joined roles is counted twice. Use one role for one crowd.
- The reader is taken not to be among the unlisted, and doesn't read "you" for them. If your reader is, list them, and take one off the number.

**Size.** Telling an event takes about a microsecond, even with a million members in a group or any number of unlisted people.
- Each 1,000 who are listed in a role add about 0.1 ms for each reader, even with a limit. Pass most of a crowd as unlisted.
- The time grows with the square of the marks in one sentence, and reaches a second at about 6,000, or 3,000 if they're lists with counts.
- A group of over 1,000 can't be a `const`. A group that's in a cast twice is compared with itself, which takes 20 ms for a million members.

## What's proved
The proofs start once the package has found the markup's marks, sentence ends and series. That reading is only tested, so a sentence that it misreads can come out wrong with no proof broken. From there, these hold for every call that returns:
- The text is the author's words, the values, the mentions and the verbs, in order, and nothing else. Marks that are told as one lose the words that joined them.
- A mention stands for just the people in its role, or in all the roles that are told as one.
- A mention of the reader alone is a form of "you", and no accepted cast has one of those as a pronoun.
- An object is a reflexive exactly when it's the same people as its subject.
- Any other third-person pronoun is for someone, or a list, that was mentioned in this sentence or the one before. No other that was mentioned there goes by that word, apart from those who are "you" or were only counted.
- A verb is singular or plural to match the words that are printed for its subject.
- Those who are picked for a count never include the reader or a group of theirs. Its number is those who were picked, and the unlisted people whom no reflexive in the list stands for.
- To a member, a body and the same group at a plain mark earn each other no pronoun or reflexive.

src/structure.stet and src/rules/ state the rules exactly.

## What's only tested
- Reading the markup is only tested. That includes a verb's two forms, which possessive follows a series, which marks an `@` is joined to, and how `{>role}` goes before its role has had a mark.
- So are the words of a list or of the reader's group, once it's spelled out: its names, its "you", its "the rest of" and its printed count.
- So are capitals, the usual sets of pronouns, dropping the spaces around a pronoun, and that a participant keeps what it was given.
- So is whom a reflexive mentions in an event with a limit or unlisted people, which can decide a later pronoun.
- So is that an `@` changes nothing for someone who isn't a member.
- So is that good markup and a good cast are accepted, and which error a bad one gets.

Besides examples, the tests compare generated stories with a plain model for every reader, and check generated markup and crowds for harms such as naming the reader or telling someone twice. `stet prove` runs the proofs, and `stet test --scripts` runs the tests and this page's programs.
