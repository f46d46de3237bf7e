# Notes

## Open questions
None.

## Rules that must always hold
1. I'm always "you", never my name or "she", even when I'm only mentioned as one of a group. At an `@` mark, a group of mine doesn't mention me. Nobody else is "you", or passes for me by having a form of "you" as their name or a pronoun.
2. I never have to guess who "she", "he", "it" or "they" is: that participant has been named, and no other that was recently mentioned goes by that word. A count goes by "they", so while it's recent, only its own list may be "they". After joined marks, I never have to guess who "their" means.
3. A name isn't repeated where a pronoun would be clear, unless rule 5 needs an object spelled out.
4. A verb agrees with the word that I see: "you share", "Alex shares", "they share".
5. An object, or joined objects, that include the whole subject of their clause always show it by a reflexive. No other object has one.
6. The author's words and the caller's names reach me as they were written, apart from names that are counted, and the commas, "and" or "&" between marks that are told as one. A mistake in the markup or the cast is refused, and never printed.
7. Joined marks never tell me the same participant twice, or say "you" twice.
8. If the caller listed me, or a group of mine, I'm never hidden in a count.
9. A count is true: it and the rest of its list cover each of the list's people exactly once.
10. I'm never given a pronoun for someone who was only counted. Their list can still be "they" or "you".
11. At an `@` mark, I never read "the rest of" my group, unless a plain mark that's joined to it has that group too.
12. An `@` changes nothing for a bystander, or for anyone else who isn't a member of a group at that mark.
13. If my group is marked both ways, neither kind of mark earns the other a pronoun or a reflexive. For rules 2, 3 and 5, they're two participants, unless their marks are joined.
14. A group that I read as "you" never gets a third-person reflexive. Its body is another participant, by rule 13, and may have one: "You and the rest of the team got the team's OK to rename themselves".

## Other rules
- A mention is recent for the rest of its sentence, and for the next. Nothing carries over from one event to the next, since a feed can be read in any order.
- A reflexive is used even when someone else shares it, since it can only mean the subject: "Mia said Dana added herself".
- The viewer's own pronouns don't count as shared, since the viewer is only ever "you". Mia reads "Dana sent you her folder".
- At a plain mark, a member of a group reads "you and the rest of the design team", and then a plural "you".
- A viewer who's in the role of an `@` mark themself is still "you" there: "Mia posts to you and the team". So is a viewer who has the group's own id.
- Joined marks that are told as one keep each group the way that it was marked: "you, the rest of the admins and the team".
- If one series has a group both ways, the `@` gives way, in either order, and for reflexives too: `{@g:them} and {g:them}` is "you and the rest of the team".
- The latest mark that `{>role}` goes by may be a possessive, or in an earlier sentence. If the role has no mark at all, it goes as a plain mark does.
- Before its role's first mark too, `{>role}` takes an `@` that gives way as a plain mark for that group: "After renaming Acme, you and the rest of Acme left", and not "itself".
- Markup that the package may misread is accepted, since the same marks can be right. `{a:They} (owner) and {b:they} [agree]` reads "Dana (owner) and Sam agrees", but `{a:They} left and {b:they} [agree]` needs that singular.
- A sentence ends at `.`, `!` or `?` and a space in the author's text, unless a small letter follows, as it does in `{a:their}`. Closing brackets and quotes may come between. README.md gives the exceptions for initials and abbreviations. In front of one of those, a mention or a marked verb counts as a letter, and a value doesn't. Names, values and a no-break space never end one.
- Pronouns are shared word by word. Singular and plural "they" clash, and ze/hir and ze/zir clash only in "ze". Case is ignored, and spaces around a pronoun are dropped.
- A name that's quoted for being a form of "you" keeps its case and its spaces inside the quotes, even if it's a description. A possessive's ending follows the quote, and goes by the name: `"You"'s`, and for a plural, `"Yours"'`.
- Mentioning a list such as "Dana and Sam" mentions each of them too, apart from those whom it counts. Mentioning a group doesn't mention its members.
- A pronoun or a reflexive for a list mentions those whom the list recently named, whatever order its own role has them in. A reflexive that comes before its list mentions those whom the list would name. A reflexive doesn't keep a count recent.
- A "you" for a list keeps its count recent: "You, Sam and 2 others met. You saw Alex. Alex is late".
- A list doesn't mention someone whom it counts, even if they were named elsewhere: "Dana and 4 others met James. They left. James stayed".
- After `{>role}`, someone who was only counted still gets a reflexive, since rule 5 outranks rule 10: "Dana and 4 others met. After hurting himself, James left".
- A list whose reflexive stands for counted people is spelled out at its next mention: "Dana and 4 others add themselves and you. You, Dana and 4 others leave".
- A reflexive isn't enough to earn a later pronoun: "After adding herself, Dana left".
- A series that ends in a possessive counts as mentioned only after it, so "Alex and their team" keeps its pronoun, also where overlapping marks come to Alex alone. One that ends in unmarked words is never a reflexive's subject.
- To a possessive after joined marks and an "and", marks that include the viewer go by "you", as one role would: "Mia reports you and Sam, and your posts are hidden", for both of them, and "their posts" for Alex's. Later mentions still take the marks one by one. The same goes for a "theirs", if the marks are a series without it.
- If any two marks of a series overlap, all of its marks are told as one. So they are for a viewer if that one mark would have a count, even where it's then a pronoun.
- Two or more objects are a series that ends in unmarked words if just a comma comes before the last of them, and "and" or "&" after it, with or without a comma. A value counts as unmarked words.
- The words after the last of those marks stay as written, comma and all: "Dana, and the admins were told", and "Dana and 3 others and the admins". The "her" of "Dana and her team" isn't one of the marks.
- After `{>role}`, a verb whose role's mark was told as one with others agrees with the words for them all: "Dana and Sam, who own it". A reflexive there still goes by that role alone.
- The word in a pair neither begins nor ends with punctuation or a symbol, apart from a known abbreviation's full stop. So "vs." makes a pair, and "to:" and "→" don't.
- Between two subjects, ", and" begins a new clause, unless it ends a list with commas.
- A group that includes the viewer is spelled out again if the viewer, or another of their groups, was recently mentioned.
- An object that holds its subject and others is spelled out, reflexive first, even where a pronoun would be clear: "Dana and Sam met. She adds herself and Sam".
- A group includes a subject who's its member only for that member, only at a plain mark, and only if they're the subject alone: "You add yourself and the rest of the team". Others read "Dana adds the team", or "them".
- A group's members are viewers' ids, so groups don't nest. The list may be partial, so a group of one still reads "you and the rest of".
- In a list, a reflexive comes first, then "you", then names in the order given, then any count, with no comma before "and".
- One person who goes by "they" is "themself". A group or a plural is "themselves".
- A plural name that ends in s takes `'`, and every other name takes `'s`, as in "James's".
- A verb whose past is spelled like its present, such as `[put]` or `[read]`, is taken as the present. So are `[lay]` and `[ground]`, while `[found]`, `[saw]` and `[resent]` are taken as the past. A past tense needn't be marked, apart from `[were]`.
- A verb that's given both of its forms is refused if either is blank or has a `>`.
- Roles and values that a template doesn't use are allowed. If a value is given twice, the last one counts.
- Only a role's last number of unlisted people is checked, and it's checked even if the template doesn't use the role.
