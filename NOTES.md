# Notes

## Open questions
None.

## Rules that must always hold
1. I'm always "you", never my name or "she", even when I'm only mentioned as one of a group. Nobody else is "you", or passes for me by having a form of "you" as their name or a pronoun.
2. At an `@` mark, my group is a body: a participant of its own, which doesn't mention me. So I never read "the rest of" it there, and it and the group that I read as "you" earn each other no pronoun or reflexive. Only the body can have a third-person reflexive. The `@` gives way if a plain mark that's joined to it has that group too, and it changes nothing for anyone who isn't a member.
3. I never have to guess who "she", "he", "it" or "they" is: that participant has been named, and not just counted, and no other that was recently mentioned goes by that word. A count goes by "they", so while it's recent, only its own list may be "they". After joined marks, I never have to guess who "their" means. Where a pronoun would be clear, a name isn't repeated.
4. An object, or joined objects, that include the whole subject of their clause always show it by a reflexive. No other object has one. This outranks rule 3.
5. A verb agrees with the word that I see: "you share", "Alex shares", "they share".
6. The author's words and the caller's names reach me as they were written, apart from names that are counted, and the commas, "and" or "&" between marks that are told as one. A mistake in the markup or the cast is refused, and never printed.
7. Joined marks never tell me the same participant twice, or say "you" twice.
8. A count is true: it and the rest of its list cover each of the list's people exactly once. If the caller listed me, or a group of mine, I'm never hidden in it.

## Other rules
Pronouns and reflexives:
- A mention is recent for the rest of its sentence, and for the next. Nothing carries over from one event to the next, since a feed can be read in any order.
- Pronouns are shared word by word. Singular and plural "they" clash, and ze/hir and ze/zir clash only in "ze". Case is ignored, and spaces around a pronoun are dropped. The viewer's own pronouns don't count: Mia reads "Dana sent you her folder".
- Mentioning a list such as "Dana and Sam" mentions each of them too, apart from those whom it counts, even if they were named elsewhere: "Dana and 4 others met James. They left. James stayed". Mentioning a group doesn't mention its members.
- A reflexive is used even when someone else shares it: "Mia said Dana added herself". It isn't enough to earn a later pronoun: "After adding herself, Dana left".
- An object that holds its subject and others is spelled out: "Dana and Sam met. She adds herself and Sam".
- A list is only a pronoun once its people have been mentioned together. "They", "she", "he" and "it" always have their own number, whatever the caller passes.
- One person who goes by "they" is "themself". A group or a plural is "themselves".

Groups:
- At a plain mark, a member reads "you and the rest of the team", and then a plural "you". The group is spelled out again if the viewer, or another of their groups, was recently mentioned.
- A group includes a subject who's its member only for that member, only at a plain mark, and only if they're the subject alone: "You add yourself and the rest of the team". Others read "Dana adds the team", or "them".
- A group's members are viewers' ids, so groups don't nest. The list may be partial, so a group of one still reads "you and the rest of". A viewer who has the group's own id is the group, and is "you" even at an `@` mark.
- A body doesn't overlap a member in a series: "Mia notifies you and the team".
- `{>role}` goes as its role's latest mark does, which may be a possessive, or in an earlier sentence. Before the first, it goes as an `@` mark if all of the role's marks are. If the role has no mark at all, it goes as a plain mark does.
- Where a group's `@` gives way, a `{>role}` that goes by that mark takes it as a plain one, for that group alone: "Dana asks you and the rest of Acme to introduce yourselves", and "After renaming Acme, you and the rest of Acme left".

Lists and counts:
- In a list, a reflexive comes first, then "you", then names in the order given, then any count, with no comma before "and".
- The reflexive, the "you" and each "the rest of" group don't use up the limit. The others are named up to it, and those left over are counted, one each, even a group. A body uses it up, but is shown to its members even past it: "James, the team and 2 others". If the count would be just one listed participant, they're named instead.
- Unlisted people make their role a list, and are always added to its count: "Dana and 1 other like it". They're the same people at every mark of that role. A count's possessive is "3 others'" or "1 other's".
- Someone who's only been counted keeps nobody else from a pronoun. Their list can still be "they" or "you".
- A pronoun or a reflexive for a list mentions those whom the list recently named, whatever order its own role has them in. A reflexive that comes before its list mentions those whom the list would name.
- A pronoun for a list keeps its count recent, even "you", and a reflexive doesn't: "You, Sam and 2 others met. You saw Alex. Alex is late".
- A list whose reflexive stands for counted people is spelled out at its next mention: "Dana and 4 others add themselves and you. You, Dana and 4 others leave".

Series:
- Between two subjects, ", and" begins a new clause, unless it ends a list with commas.
- Two or more objects are a series that ends in unmarked words if just a comma comes before the last of them, and "and" or "&" after it, with or without a comma. A value counts as unmarked words.
- A series that ends in a possessive counts as mentioned only after it, so "Alex and their team" keeps its pronoun, also where overlapping marks come to Alex alone. That possessive isn't one of the joined marks. A series that ends in it, or in other unmarked words, is never a reflexive's subject.
- All the marks of a series are told as one if a participant is in two of them. For one viewer, they also are if two of them include that viewer, or if the one mark would have a count, even where it's then a pronoun. Objects also are if they hold all of their subject between them, and no one of them does: "Dana and Sam add themselves". Every other series keeps its order and its joining words.
- That one mark has the first mark's form and capital, and keeps each group the way that it was marked: "you, the rest of the admins and the team". Unmarked words that end the series stay, comma and all, and still make it plural: "Dana, and the admins were told".
- After `{>role}`, a verb whose role's mark was told as one with others agrees with the words for them all: "Dana and Sam, who own it". A reflexive there goes by that role alone.
- A possessive that follows two or more of a series' marks and an "and" or "&", with or without a comma, is chosen as if their people were in one role. In "Alex reports Dana and Sam, and their posts are hidden", the posts are Dana and Sam's. Marks that include the viewer go by "you" there: "Mia reports you and Sam, and your posts are hidden", for both of them, and "their posts" for Alex's. The same goes for a "theirs", if the marks are a series without it.
- The word in two pairs may differ in case, and has only spaces around it. It neither begins nor ends with punctuation or a symbol, apart from a known abbreviation's full stop, so "vs." makes a pair, and "to:" and "→" don't. The "and" may be "&", and may follow a comma. Three or more joined marks are always a series.

Spelling:
- A sentence ends at `.`, `!` or `?` and a space in the author's text, unless a small letter follows, as it does in `{a:their}`. Closing brackets and quotes may come between. Names, values and a no-break space never end one.
- The known abbreviations have just the capitals that README.md shows, and the months are Jan., Feb., Mar., Apr., Jun., Jul., Aug., Sep., Sept., Oct., Nov. and Dec. Those, and initials of two or more letters in either case, are found whenever no letter touches their front, as in "Jan. 5–Feb. 3" and "3p.m.". A mention or a marked verb counts as a letter there, and a value doesn't.
- A single initial is only found if it's a capital that begins its word, after any opening brackets or quotes. So "R&D." and "$5M." end a sentence, and so does the "J." of `**J. Lee**`.
- A plural name that ends in s takes `'`, and every other name takes `'s`, as in "James's".
- The forms of "you" are you, your, yours, yourself and yourselves, in any case and with any spaces around them. A name that's quoted for being one keeps its case and its spaces inside the quotes, even if it's a description. A possessive's ending follows the quote, and goes by the name: `"You"'s`, and for a plural, `"Yours"'`.
- A verb whose past is spelled like its present, such as `[put]` or `[read]`, is taken as the present. So are `[lay]` and `[ground]`, while `[found]`, `[saw]` and `[resent]` are taken as the past. A past tense needn't be marked, apart from `[were]`.

Refusals:
- An `@` anywhere between the braces but just before a mention's role is refused.
- A verb that's given both of its forms is refused if either is blank or has a `>`.
- Roles and values that a template doesn't use are allowed. If a value is given twice, the last one counts.
- A name can be anything but blank, and a limit is at least 1.
- A role's number of unlisted people is from 0, for nobody, to a trillion, and above 0 the role needs someone listed. Only its last number counts or is checked, and it's checked even if the template doesn't use the role.
