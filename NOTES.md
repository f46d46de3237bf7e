# Notes

## Open questions
None.

## Rules that must always hold
1. I'm always "you", never my name or "she", even when I'm only mentioned as one of a group. Nobody else is "you", or passes for me by having a form of "you" as their name or a pronoun.
2. At an `@` mark, my group is a body: a participant of its own, which doesn't mention me. So I never read "the rest of" it there, and it and the group that I read as "you" earn each other no pronoun or reflexive. Only the body can have a third-person reflexive. The `@` gives way if a plain mark that's joined to it has that group too, and it changes nothing for anyone who isn't a member.
3. I never have to guess who "she", "he", "it" or "they" is: that participant has been named, and not just counted, and no other that was recently mentioned goes by that word. A count goes by "they", so while it's recent, only its own list may be "they". After joined marks, I never have to guess who "their" means. Where a pronoun would be clear, a name isn't repeated.
4. An object, or joined objects, that include the whole subject of their clause always show it by a reflexive. No other object has one. This outranks rule 3.
5. A verb agrees with the word that I see: "you share", "Alex shares", "they share".
6. The author's words and the caller's names reach me as they were written, apart from names that are counted, and the commas, "and" or "&" between marks that are told as one. A mistake in the markup or the cast is refused, and never printed.
7. Joined marks never tell me the same participant twice, or say "you" twice.
8. A count is true: it and the rest of its list cover each of the list's people exactly once. If the caller listed me, or a group of mine, I'm never hidden in it.

## Other rules
Pronouns and reflexives:
- A mention is recent for the rest of its sentence, and for the next. Nothing carries over from one event to the next, since a feed can be read in any order.
- Pronouns are shared word by word. Singular and plural "they" clash, and ze/hir and ze/zir clash only in "ze". Case is ignored, and spaces around a pronoun are dropped. The viewer's own pronouns don't count: Mia reads "Dana sent you her folder".
- Mentioning a list such as "Dana and Sam" mentions each of them too, apart from those whom it counts, even if they were named elsewhere: "Dana and 4 others met James. They left. James stayed". Mentioning a group doesn't mention its members.
- A reflexive is used even when someone else shares it: "Mia said Dana added herself". It isn't enough to earn a later pronoun: "After adding herself, Dana left".
- An object that holds its subject and others is spelled out: "Dana and Sam met. She adds herself and Sam".
- One person who goes by "they" is "themself". A group or a plural is "themselves".

Groups:
- At a plain mark, a member reads "you and the rest of the team", and then a plural "you". The group is spelled out again if the viewer, or another of their groups, was recently mentioned.
- A group includes a subject who's its member only for that member, only at a plain mark, and only if they're the subject alone: "You add yourself and the rest of the team". Others read "Dana adds the team", or "them".
- A group's members are viewers' ids, so groups don't nest. The list may be partial, so a group of one still reads "you and the rest of". A viewer who has the group's own id is the group, and is "you" even at an `@` mark.
- The latest mark that `{>role}` goes by may be a possessive, or in an earlier sentence. If the role has no mark at all, it goes as a plain mark does. An `@` that gives way is a plain mark to a `{>role}` before it too: "After renaming Acme, you and the rest of Acme left".

Lists and counts:
- In a list, a reflexive comes first, then "you", then names in the order given, then any count, with no comma before "and".
- A pronoun or a reflexive for a list mentions those whom the list recently named, whatever order its own role has them in. A reflexive that comes before its list mentions those whom the list would name.
- A pronoun for a list keeps its count recent, even "you", and a reflexive doesn't: "You, Sam and 2 others met. You saw Alex. Alex is late".
- A list whose reflexive stands for counted people is spelled out at its next mention: "Dana and 4 others add themselves and you. You, Dana and 4 others leave".

Series:
- Between two subjects, ", and" begins a new clause, unless it ends a list with commas.
- Two or more objects are a series that ends in unmarked words if just a comma comes before the last of them, and "and" or "&" after it, with or without a comma. A value counts as unmarked words.
- A series that ends in a possessive counts as mentioned only after it, so "Alex and their team" keeps its pronoun, also where overlapping marks come to Alex alone. That possessive isn't one of the joined marks. A series that ends in it, or in other unmarked words, is never a reflexive's subject.
- If any two marks of a series overlap, all of its marks are told as one. So they are for a viewer if that one mark would have a count, even where it's then a pronoun. Each group keeps the way that it was marked: "you, the rest of the admins and the team".
- After `{>role}`, a verb whose role's mark was told as one with others agrees with the words for them all: "Dana and Sam, who own it". A reflexive there goes by that role alone.
- To a possessive after joined marks and an "and", and to no later mention, marks that include the viewer go by "you", as one role would: "Mia reports you and Sam, and your posts are hidden", for both of them, and "their posts" for Alex's. The same goes for a "theirs", if the marks are a series without it.
- The word in a pair neither begins nor ends with punctuation or a symbol, apart from a known abbreviation's full stop. So "vs." makes a pair, and "to:" and "→" don't.

Spelling:
- A sentence ends at `.`, `!` or `?` and a space in the author's text, unless a small letter follows, as it does in `{a:their}`. Closing brackets and quotes may come between. Names, values and a no-break space never end one. In front of an initial or an abbreviation, a mention or a marked verb counts as a letter, and a value doesn't.
- A plural name that ends in s takes `'`, and every other name takes `'s`, as in "James's".
- A name that's quoted for being a form of "you" keeps its case and its spaces inside the quotes, even if it's a description. A possessive's ending follows the quote, and goes by the name: `"You"'s`, and for a plural, `"Yours"'`.
- A verb whose past is spelled like its present, such as `[put]` or `[read]`, is taken as the present. So are `[lay]` and `[ground]`, while `[found]`, `[saw]` and `[resent]` are taken as the past. A past tense needn't be marked, apart from `[were]`.

Refusals:
- A verb that's given both of its forms is refused if either is blank or has a `>`.
- Roles and values that a template doesn't use are allowed. If a value is given twice, the last one counts.
- Only a role's last number of unlisted people is checked, and it's checked even if the template doesn't use the role.
