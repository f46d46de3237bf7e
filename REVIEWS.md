# Reviews
The four bugs below are fixed, as are the pairs in the first review's question 1. The owner has settled the other questions as the package reads today.

## 2027-01-08, at f9f776e
I called the package from a program of my own, with about 90 cases by hand and 40,000 generated events, each told to 8 viewers. The events had series, inner clauses, `@` marks, limits and unlisted people. I compared each with the package from before `@`, with its `@`s removed, with an `@` in every mark, and with no limit against a huge one. I also searched the text for the viewer's name, a false "you", an unclear "she" or "he", and a wrong verb. That turned up only question 7 below. Lists of 200,000, a group of a million and a template of 50,000 sentences were all quick, and nothing panicked. The README's example prints what it says.

The people below are those of the `@` ticket. Dana and Sam are in the team, Sam and Alex are in the admins, and Mia is in Acme, which goes by "it".

### Bugs
**1. Someone can have "you" as a pronoun, and so pass for every reader.**
- Input: `{a:They} [make] {b:them} an admin.`, with `Participant("kit", "Kit", Pronouns("xe", "xem", "xyr", "xyrs", "you"))` in both a and b.
- Right: `Event` fails with `:you_as_pronoun("kit")`. NOTES.md says that a cast is refused if anyone's pronouns have a form of "you", and rule 1 that nobody else is "you". Users often type their own pronouns.
- Seen: it's accepted, and Dana and a bystander both read `Kit makes you an admin.` That's just what Dana reads when she really is in b.
- Of the 25 ways to put one form of "you" in one of the five places, 11 are accepted: "you", "your" or "yours" as the reflexive, and "yourself" or "yourselves" as any other word. With "yourself" as Kit's object, Mia in a and Kit in b, `{a:They} [thank] {b:them}. {a:They} [owe] {b:them}.` reads `Mia thanks Kit. She owes yourself.`

**2. After a series that has my group both ways, `{>role}` gives me a reflexive that doesn't agree.** This is minor, since it takes one group in both roles.
- Input: `{a:They} [thank] {b:them} and {@g:them}, who {>g}[are] renaming {@g:them}.`, with Dana in a and Acme in both b and g, told to Mia.
- Right: it ends in "who are renaming Acme", or else "yourselves". The series is told as "you and the rest of Acme", and NOTES.md says that its `@` gives way "for reflexives too". SPEC.md has reflexives agree.
- Seen: `Dana thanks you and the rest of Acme, who are renaming itself.`
- A reflexive that's due is lost too. `{a:They} [ask] {b:them} and {@g:them} {>g}to introduce {b:them}.` reads `Dana asks you and the rest of Acme to introduce you.` By rule 5 it's "yourselves", as it is with `{>b}`.

### For the owner to decide
These follow README.md or NOTES.md, but could hurt a reader. The worst come first.
1. **Should marks that only look joined be told as one?** It changes what happened, and only for some casts, so an author won't see it coming. The README's table of cases that need care doesn't have it. `{>a}` after the "and" avoids it.
   - `{a:They} [add] {b:them} to {@g:them} and {c:them} to {@h:them}.`, with Mia, James, the team, Dana and Jo in c, the admins, and a limit of 1, reads "Mia adds James to the team and 2 others to the admins", with neither of them named. With Dana, Alex, a bot and Jo in c, Jo reads "Mia adds James to you, the team and 3 others to the admins".
   - Without the `@`s, and with Dana alone in c, she reads "Mia adds James to you and the rest of the team to the admins".
   - `{a:They} [introduce] {b:them} to {c:them}, and {c:them} to {b:them}.` reads "Mia introduces James to Dana to him".
2. **Should a name that only looks like "You" be quoted?** With "You" and a zero-width space as someone's name, Dana reads "You deleted your folder", with no quotes. "You and Mia" as a name gets none either.
3. **Should a list be a bare "you" inside a series?** With Sam and Dana in a, `{a:They} met {b:them}. {a:They} and {c:they} left.` gives Sam "You and Dana met Mia. You and James left", so Dana seems to have stayed.
4. **Should someone who was only counted get a reflexive?** `{a:They} [ask] {b:them} and {g:them} {>g}to introduce {g:them}.`, with James and Jo in b, Dana in g and a limit of 1, reads "Mia asks James and 2 others to introduce herself", which seems to mean Mia.
5. **Should more things end a sentence?** `{a:They} shared a file`, a line break and `Reply to {a:them}` ends in "Reply to herself". The same happens after `…`, `!🎉`, `!**`, `.</p>`, and a value that ends in a full stop.
6. **May an `@` mark ever lead to "the rest of"?** The ticket says never. With the team in both b and g, `{a:They} [notify] {b:them} and {@g:them}.` gives Sam "Mia notifies you and the rest of the team". This is the second open question in NOTES.md.
7. **Which way should `{>role}` go if the role has no mark at all?** It goes as a plain mark, so a member can read otherwise than a bystander though every mark has an `@`. With the team in a and g, `{>a}Time to rename {@g:them}.` ends in "the team" for Sam, and "themselves" for a bystander.
8. **Are these other known limits acceptable?** Each gives a wrong sentence with no warning.
   - One crowd in two joined roles is counted twice: "Dana and 4 others", for Dana and 2. A viewer who's left unlisted doesn't read "you".
   - `@{a:They} and @{b:they} [agree]` reads "@Dana and @Sam agrees".
   - `{c:They} and {a:their} and {b:their} teams` can read "Mia and your and your teams".
   - `[co-found]`, `[wound]` and `[smelt]` are taken as the past: "Dana co-found Acme".

## 2027-01-08, a second review, at 1399ac8
The first review looked mostly at `@` marks, so I looked at where series and sentences end, at verbs, and at the words of a list. The code hasn't changed since, so its two bugs still stand. From a program that added the package, I tried:
- About 75 cases by hand, and about 100 unusual verbs.
- 150,000 scraps of random markup, a third of them faulty. Nothing panicked, and each `MarkupError` pointed at a bracket.
- 40,000 lists in all four forms, with limits, unlisted people and 7 viewers, against a model of my own. Every word matched.
- 50,000 series, each against the same people in one role. Only in bug 1's case did a series let through a third-person pronoun that the one role didn't.
- Three roles of 100,000 in one story, 1,000 groups of 1,000 and of 1,001, megabytes of brackets or full stops, and 200,000 nested clauses. No call took a second. One event told from 64 tasks at once read the same as from one.

Dana and Mia go by she, Sam and James by he, and Alex and Jo by they. Dana and Sam are in the team, which goes by they.

### Bugs
**1. After a series, "and their" can mean someone else.** The reader takes it for the series, and so learns something false.
- Input: `{a:They} [report] {b:them} and {c:them}, and {a:their} posts are hidden.`, with Alex in a, Dana in b and Sam in c, told to a bystander.
- Right: `Alex reports Dana and Sam, and Alex's posts are hidden.` README.md says that a series "counts as a list in one role does" and goes by "they". SPEC.md and rule 2 allow no pronoun that's shared. It does read that way with Dana and Sam in one role, and it has "Alex's" with ", so" in place of ", and".
- Seen: `Alex reports Dana and Sam, and their posts are hidden.`
- It happens for a group or a list too: `The team reports Mia and James, and their posts are hidden.` So it does without the comma, and after subjects. `{a:They} joined. {b:They} and {c:they} and {a:their} team [agree].` reads `Alex joined. Dana and Sam and their team agree.`, though the team is Alex's.
- NOTES.md lets "Alex and their team" keep its pronoun, but there nobody else is "they". Here "Dana and Sam" has been read in full before the pronoun.

**2. A known abbreviation ends the sentence if a dash or other text touches its front.** A reflexive is lost, so the object seems to be someone else.
- Input: `{b:They} [are] away. {a:They} [assign] the Jan. 5–Feb. 3 shift to {a:them}.`, with Dana in a and Mia in b.
- Right: it ends in "to herself" for a bystander, and "to yourself" for Dana, as it does with spaces around the dash. NOTES.md says that initials and common abbreviations only end a sentence before a mark with a capital, and rule 5 needs the reflexive.
- Seen: `Mia is away. Dana assigns the Jan. 5–Feb. 3 shift to her.`, which says that Mia has the shift. Dana reads `You assign the Jan. 5–Feb. 3 shift to you.`
- The same happens with `mid-Jan. {n}`, `non-U.S. Sales`, `3p.m. Friday`, `Mr./Mrs. Lee` and `**Dr. Lee**`.
- Good markup is refused too. `{a:They} [take] the Jan. 5–Feb. 3 shift and [leave].` fails with `:no_subject`.

### For the owner to decide
These follow README.md or NOTES.md, or neither speaks of them, but they could hurt a reader. The worst come first.
1. **Should "the rest of the team" keep others from "they", as a count does?** `{g:They} met {a:them}. {a:They} [are] late.`, with Jo in a, gives Sam "You and the rest of the team met Jo. They are late". That could be the rest of the team. A bystander reads "Jo is late".
2. **Should "you and the rest of the team" be its own reflexive when I'm also listed in person?** `{a:They} and {g:they} [give] {g:them} a day off.`, with Sam in a, gives him "You and the rest of the team give you and the rest of the team a day off".
3. **Should two participants with one name be told apart, or refused?** With two Danas, a bystander reads "Dana removes Dana".
4. **Are these sentence ends acceptable?** Each has Dana in a.
   - `{a:They} left at 3 p.m. {title} mentions {a:them}.` ends in "Logo mentions herself". README.md asks for no `{>}` before "a mark", and its table of marks has `{title}`. A bracket before a mark with a capital does the same: "(Sam's boss thanked herself.)".
   - `{a:They} [assign] "Done?" (a task) to {a:them}.` ends in "to her". So does one with "Fri. 5", "Inc. Sales" or "DR. LEE". No page lists the abbreviations that the package knows.
   - The "2." of a numbered list counts as a sentence, so Mia is forgotten in "1. Mia joined. 2. Dana opened her folder".
5. **Should more words in square brackets be refused?** A Markdown link, `[link](/x)`, is printed as "links(/x)". `[check-in]` gives "Dana check-ins", `[signed-off]` "signed-offs", `[autopaid]` "autopaids", `[dont]` "donts" and `[OK]` "OKS". `[bore]` is taken as the past.
6. **Should other joining words be known?** With Sam in both roles, `{a:They} or {b:they} [have] it` gives him "You or you have it", and `both {a:them} and {b:them}` reads "both Sam". `{a:They}, and {n} others, [like] it` reads "Dana, and 5 others, likes it".
7. **Should typed pronouns be checked further?** I/me/my is accepted, and reads "Kit shares my file. I is glad". She/Her keeps its capitals: "Kit shares Her file".
