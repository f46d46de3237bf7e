# retell
A Stet package that rewrites one marked-up English sentence for each of its readers. It chooses among "you", names and pronouns, and keeps verbs, possessives and reflexives in agreement.

Add it to your project with `stet add DIR local/retell`, where DIR is this folder.

```stet
import local/retell { Event, Participant, Pronouns, Template }

fn main() {
  dana = Participant("dana", "Dana", Pronouns.she())
  team = Participant.group("design", "the design team", Pronouns.they(), :singular, ["mia", "sam"])
    .as_description()

  // The backticks keep Stet from reading the braces itself.
  sharing = Template.parse(`{actor:They} [have] shared {actor:their} folder with {guest:them}.`)
  event = Event(sharing, [("actor", dana), ("guest", team)])

  Console.print(event.text_for("dana"))
  Console.print(event.text_for("sam"))
  Console.print(event.text_for(none))
}
```

    You have shared your folder with the design team.
    Dana has shared her folder with you and the rest of the design team.
    Dana has shared her folder with the design team.

demo/main.stet prints a whole feed for four readers. `stet run demo/main.stet` builds and runs it.

## Markup
Write the sentence as if each participant were "they".

| Mark | What it is |
|-|-|
| `{role:they}` | A subject: you, Dana, she |
| `{role:them}` | An object: you, Dana, her. If it's also the subject: yourself, herself. If it's the subject and others: herself and Sam |
| `{role:their}`, `{role:theirs}` | A possessive: your, Dana's, her, and yours, Dana's, hers |
| `{role:They}`, `{role:Their}`, … | The same, with a capital |
| `{@role:them}`, `{@role:They}`, … | The same, with a group spoken of as a body: "You join the team". See Groups as bodies |
| `[share]`, `[are]`, `[were]`, `[don't]` | A verb, which agrees with the latest subject. Past tenses and modals stay as they are |
| `[have>]` | A verb that comes before its subject: `[Have>] {a:they} left?` |
| `[found\|founds]` | A verb with both of its forms given, for one that the package refuses or gets wrong |
| `{title}` | A value, which is printed as it is. Use one for any text that comes from your users |
| `{{`, `}}`, `[[`, `]]` | A bracket |

A subject lasts until the next one, or the end of its sentence. The package doesn't parse the unmarked words, so three marks that print nothing say where the subject changes in some other way:

| Mark | From here, the subject is | Example | Reads |
|-|-|-|-|
| `{>role}` | That role | `{a:They} asked {b:them} {>b}to add {a:them}` | Dana asked Sam to add her |
| `{>}` | No participant | `{a:They} said {>}a virus hit {a:them}` | Dana said a virus hit her |
| `{<}` | The one before | `{a:They} [open] a file {b:they} [own]{<} and [edit] it` | You open a file Sam owns and edit it |

Marks of one form that are joined by "and" or "&", with any commas, are a series, which counts as a list in one role does. It takes a plural verb, it goes by "they", and `{a:They} and {b:they} [add] {c:them}` reads "Dana and Sam add themselves" if c is both of them. A series may also end in unmarked words, as in `{a:They} and the admins`, `{a:them} and {a:their} team` or `{a:them}, {b:them} and the admins`.

A possessive that follows two or more of a series' marks and an "and" or "&", with or without a comma, is chosen as if those marks' people were in one role. So in "Alex reports Dana and Sam, and their posts are hidden", the posts can only be Dana and Sam's.

Nobody is told twice in a series. If its marks overlap, they're told as one mark would be whose role held all of their people, with the first mark's form and capital, and the words between them go. So with Dana in both roles, `{a:They} and {b:they} [were] told` reads "Dana was told". Marks overlap for everyone if a participant is in two of them, and for one viewer if two of them include that viewer: with her team in b, Dana reads "You and the rest of the team were told". Unmarked words that end the series stay, and still make it plural.

Joined objects are told as one mark too if they hold all of their subject between them, and no one of them does. With Dana in a, Sam in b and both in c, `{c:They} [add] {a:them} and {b:them}` reads "Dana and Sam add themselves". So is a series that would have a count, as Crowds says below. Every other series keeps its order and its joining words.

Two pairs aren't a series. Where four objects have the shape `A to B and C to D`, B and C are each told by themselves, and the words between them stay: "Mia introduces James to Dana, and Dana to him". Any word will do for "to", in any case, but it has to be the same single word both times, with only spaces around it. The "and" may be "&", and may follow a comma. The package knows no other shape of pairs, and three or more joined marks are always a series, so keep those apart as the first row below says.

These cases need care, since the package can't see that they've gone wrong:

| If | Then | Example |
|-|-|-|
| Pairs have some other shape, such as two different words, several words, or a possessive or unmarked words for A or D | Put `{>}{<}` after the "and", or just `{>}` if the sentence has no marked subject. Otherwise some casts run the pairs together | `{a:They} [move] {b:them} out of {g:them} and {>}{<}{c:them} into {h:them}` |
| A joined subject has unmarked words before its "and", or before one of its marks | Leave the verb unmarked, with `{>}` before it | `The admins and {a:they} {>}thank {a:them}` |
| An "and" after a subject begins another clause | Put `{>}` next to it | `Where [are>] {a:they} and {>}why?` |
| A verb belongs to an earlier subject | Go back with `{<}`. After `{>role}` it would agree with that role's latest object, which may be "them" | `{a:They} [say] {>}it hit {a:them}{<} and [need] help` |
| Joined possessives end another series, as in `{c:They} and {a:their} and {b:their} teams`, or have only commas between them | Use one role for them all. They aren't a series, so they're never told as one, and the reader may get "your and your teams" | `{c:They} and {both:their} teams` |
| A sentence ends in an initial or an abbreviation | Begin the next with `{>}`, unless it begins with a mark | `{a:They} left at 3 p.m. {>}Ask {a:them}` |
| A capital, a digit or a value follows some other abbreviation | Make the space after it a no-break one | `approx. {count}` |

The full stop of a known abbreviation only ends a sentence before a mark with a capital. These are known, with just these capitals:
- Mr., Mrs., Ms., Mx., Dr., Prof., St., No. and vs.
- Jan., Feb., Mar., Apr., Jun., Jul., Aug., Sep., Sept., Oct., Nov. and Dec.

So are initials of two or more letters, capital or small, such as "U.S." and "p.m.". All of those are found whenever no letter touches their front, as in "Jan. 5–Feb. 3", "non-U.S." and "3p.m.". A single initial such as "J." is only found if it's a capital that begins its word, after any opening brackets or quotes. So "R&D." and "$5M." end a sentence, but so does the "J." of `**J. Lee**`, unless the space after it is a no-break one.

## Groups as bodies
A member reads `{a:They} [join] {g:them}` as "You join yourself and the rest of the team". Put `@` just before the role, as in `{@g:them}`, and they read "You join the team". An `@` anywhere else between the braces is refused.

- At an `@` mark, members get the group's name or its own pronoun, with verbs to match. It doesn't stand for them, so it gives a member no reflexive, and doesn't overlap one in a series: "Mia notifies you and the team".
- The role may hold anything. An `@` only changes how a group's members read that group, so a viewer who's in the role in person is still "you".
- A template may mark a group both ways. For its members, neither kind of mark earns the other a pronoun or a reflexive: "Mia thanks you and the rest of the team and renames the team".
- If one series has a group both ways, it's told once, as at a plain mark.
- `{>role}` goes by that role's latest mark. Before the first, it goes as an `@` mark if all of the role's marks are.
- Where a group's `@` gave way in a series, `{>role}` takes that mark as a plain one for that group: "Dana asks you and the rest of Acme to introduce yourselves". The role's other groups keep their own way.
- A body uses up a list's limit like any other name, but is never counted for its members. Where a bystander reads "James and 3 others", they read "James, the team and 2 others".

## Crowds
An event can have a limit on the names in a list, and a role can have a number of further people who aren't listed. Either can end a list in a count.

```stet
liking = Template.parse(`{likers:They} [like] your post.`)
cast = [("likers", dana), ("likers", sam)]
event = Event(liking, cast, unlisted: [("likers", 12_402)], limit: 1)
```

A bystander reads "Dana and 12,403 others like your post", and Sam reads "You, Dana and 12,402 others like your post".

- A list's reflexive, its "you" and each "the rest of" group are always shown, and don't use up the limit. The others are named in order, up to the limit, and those left over are counted, one each, even a group, unless it's the viewer's. If the count would be just one listed participant, they're named instead.
- Unlisted people make their role a list, and are always added to its count, with or without a limit: "Dana and 1 other like it".
- A count's possessive is "3 others'" or "1 other's".
- Someone who's only been counted hasn't been mentioned. They get no pronoun until they're named, and keep nobody else from one.
- The count itself goes by "they", even in a list that's "you". While it's recent, only its own list may be "they".
- A series is told as one mark to any viewer for whom that would have a count: "Dana, Sam and 2 others", and not "Dana and 2 others and Sam".

The package can't see who the unlisted people are, which brings two limits:
- **They're in no other role.** They're the same people at every mark of their own, so use one role for one crowd. With Dana and 2 unlisted in both a and b, `{a:They} [add] {b:them}` reads "Dana and 2 others add Dana and 2 others", and the two joined come to "Dana and 4 others".
- **None of them is the viewer.** If your viewer is in the crowd, list them, and take one off the number. Otherwise they're counted like anyone else, and don't read "you".

## Calls
| Call | What it does |
|-|-|
| `Template.parse(markup)` | Checks a sentence, for use in any number of events. It fails with a `MarkupError`, which says where and why |
| `Participant(id, name, pronouns, number = :singular)` | A person or thing. Ids have to differ between people, things and groups. A name can be anything but blank |
| `Participant.group(id, name, pronouns, number, members)` | A group, with its members' ids. It's enough to list those who will be viewers |
| `participant.as_description()` | Lets a name such as "the admins" take a capital. Other names keep their case |
| `Pronouns.she()`, `.he()`, `.they()`, `.it()` | The usual pronouns. For others, write `Pronouns("xe", "xem", "xyr", "xyrs", "xemself")`, and add `:plural` for "xe are". "They", "she", "he" and "it" always have their own number |
| `Event(template, cast, values = [], unlisted = [], limit = none)` | Fills the roles and values, or fails with a `CastError`. Give a role more than once for "Dana and Sam", which Sam reads as "you and Dana". A limit is at least 1. A role's number of unlisted people is from 0, for nobody, to a trillion, and above 0 the role needs someone listed. If it's given twice, the last counts |
| `event.text_for(viewer)` | The sentence for the viewer with that id, or with `none`, for a bystander. It's plain text, so escape it before you put it in HTML |

A name is printed as it was given. One that's just you, your, yours, yourself or yourselves, in any case and with any spaces around it, goes between quotes, so that Dana reads `"You" deleted your folder`. No other name does, so "You Zhang", "He", "IT" or a lookalike of "You" in other letters can still be misread. A cast is refused if any of anyone's pronouns is one of those five forms of "you", again in any case and with any spaces around it.

Telling an event takes about a microsecond, even with a million members in a group. Events share the members of a group of over 1,000, which therefore can't be a `const`. A group that's in a cast twice is compared with itself, which takes 20 ms for a million. The time grows with the square of the marks in a single sentence, and reaches a second at about 6,000, or 3,000 if they're lists with counts. A list is looked through for each viewer, even with a limit, which takes about 0.1 ms for each 1,000 who are listed. How many are unlisted makes no difference.

## What's proved
The proofs start after the package has read the markup: where its marks, sentence ends and series are, whether each `{>role}` goes as an `@` mark, and which plain marks that `@` is joined to. That reading is only tested, and every rule below trusts it. So marks that only look joined, such as pairs of an unknown shape, can be told as one and garble a sentence, with no proof broken.

From there the proofs cover each stage up to the text that `text_for` returns. src/structure.stet and src/rules.stet state the rules exactly.

**`Template.parse`**
- It keeps every run of text, value, mention and verb, in order.
- Each mention and verb belongs to the latest subject in its sentence that `{<}` hasn't ended. A verb such as `[have>]` takes the next subject in its sentence. A verb after `{>role}` agrees with that role's latest subject or object.
- The recent mentions are the earlier ones in this sentence, and those in the sentence before.
- Once a role has had a mark, `{>role}` is found to go as an `@` mark exactly when the latest one has an `@`. Passing that on to the later stages is only tested.
- Well-formed marks are refused exactly when a verb has no subject, or a `{<}` has none to go back to.

**`Event`, if it accepts the cast**
- Each mention, subject and series has exactly those whom the cast puts in its roles, and those roles' unlisted people.
- A group is a body exactly when its mark has an `@`, or for a whole series, when every mark that holds it has one. After `{>role}`, it goes the way that was found above, but is no body if it's also in a plain mark that was found to be joined to that `@`.
- When a series is told as one mark, that mark has all of its people, and the first mark's form, capital and subject.
- None of anyone's five pronouns is you, your, yours, yourself or yourselves, in any case. That spaces around them were dropped first is only tested.
- The event has the limit that was given. If a value or a number of unlisted people is given twice, the last counts.

**`text_for`**

The choice between a pronoun and names is proved for every mention. But where a list or the viewer's group is spelled out, its words are only tested, apart from a reflexive at the start. That includes the "you" in "you and Dana", and the count in "Dana and 3 others".

To its members, a body doesn't include them, and is a different participant from the same group at a plain mark. Neither earns the other a pronoun or a reflexive, though they do overlap in a series.

The sentence:
- A series is told as one mark exactly when its marks overlap for the viewer, are objects that hold their subject only between them, or would have a count as one mark. Its later marks go, each with the text just before it, and a verb that agreed with any one of them agrees with the one mark. The rules below are about the mentions that are left.
- The result is the rest of the author's text, the values, the mentions and the verbs, in order, and nothing else.

"You" and names:
- A mention of the viewer alone is always a form of "you". So is a pronoun for a group or list that includes them.
- Any other pronoun is the participant's own, or "they" for a list.
- The name of one other participant, or of a body alone, is printed as it was given, with `'s` or `'` for a possessive. It's between quotes exactly when it's a form of "you". For a description at a mark with a capital, this is only tested.

Reflexives:
- An object becomes a reflexive exactly when it's the same people as its subject. After `{>role}`, the subject is that role alone, even if it was told as one with others.
- An object that holds its subject and others is spelled out, as in "herself and Sam". So is the viewer's group when the viewer alone is the subject. The reflexive comes first, though at a mark with a capital that's only tested.

Other pronouns are used exactly when they're clear, which takes all of these:
- Each of its people was mentioned recently, and not just by a reflexive. A list's people were also mentioned together. If the list recently had a count, that's enough, except for anyone whom a reflexive stood for in it.
- No other recent participant, list, series or count has that word among its pronouns. Those who are "you", or were only counted, don't matter.
- For a group or list to be just "you", nothing else that's recent includes the viewer.

For those rules, a possessive that follows a series' marks and an "and" takes the marks as one list. So while that list goes by "they", "their" can only mean its people. Finding such a possessive and its marks is only tested.

Counts:
- Those who are picked for a count are just the ones past the limit, as Crowds says. They're never the viewer or a group of theirs, even at an `@` mark.
- The count's number is those, plus the unlisted people whom the list's reflexive doesn't stand for.
- Leaving any reflexive aside, a list that's spelled out mentions everyone but those whom it counts. While its count is recent, a pronoun for it doesn't mention them either.
- Nobody but the viewer gets a pronoun before they've been named, and being counted isn't being named. The exceptions are a reflexive, and the pronoun of a list that counted them.

Verbs:
- A verb agrees with the words that are printed for its subject, whether a pronoun or a name. It's plural for "you", a list or a series. If a series is told as one mark and has no unmarked words, the verb agrees with that mark.
- Whatever the caller passes, "they" is plural, and "she", "he" and "it" are singular.

## What's only tested
- Splitting the markup into marks, refusing a malformed one, and where a `MarkupError` points.
- Finding sentence ends, series and pairs, and working out a verb's two forms. These go by spelling, so they can be wrong for text that the tests don't have.
- That a good cast is accepted, which `CastError` a bad one gets, and the refusals that aren't listed above.
- The words of a list that's spelled out, and of "you and the rest of the team":
  - It has the right names, once each, in order, with any quotes, and then the right count.
  - It has "you" in place of the viewer's name, and doesn't name the subject after "herself and".
  - At an `@` mark it has no "the rest of". Nor has a description with a capital.
- That an `@` changes nothing for someone who isn't a member, and which way `{>role}` goes before its role has had a mark.
- With a limit or unlisted people, whom a reflexive mentions, and so whether it keeps someone else from a pronoun.
- Making a letter a capital, and the words in the usual sets of pronouns.
- That a participant keeps the name, number and pronouns that it was given, and that a group keeps its members after `as_description`.

Besides examples, generated stories are compared with a plain model for every viewer. They have lists, limits, unlisted people, `@` marks, series, inner clauses, questions, capitals and custom pronouns. Generated markup is checked never to name the viewer, and generated series to tell each of their people exactly once. A possessive after generated joined marks reads as it does after one role. Two pairs with a generated cast read as if nothing joined them. Generated objects have a reflexive exactly when they include their subject. In generated crowds, the printed names and count add up to everyone, and the viewer and their groups are shown. An `@` that gives way in a series changes nothing in generated markup around it. Generated markup reads the same with and without `@` to those in no group, and with `@` in every mark, a member reads it as if the groups had no members. That last can fail if a `{>role}` names a role that has no mark.

The indexes that tie an event's parts together are checked at run time, so the proofs are about calls that return.
