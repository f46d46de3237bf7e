# Notes

## Open questions
- **How long ago is "recently"?** Taken as earlier in this sentence, or in the sentence before. Nothing carries over from one event to the next, since a feed can be read in any order.
- **Is a reflexive held back when someone else shares it?** Two rules of the spec meet in "Mia said Dana added herself". The reflexive wins, since it can only mean the subject.
- **Do the viewer's own pronouns count as shared?** Taken as no, since the viewer is only ever "you". Mia reads "Dana sent you her folder".
- **What does a member of a mentioned group read?** Taken as "you and the rest of the design team", and then a plural "you".

## Rules that must always hold
1. I'm always "you", never my name or "she", even when I'm only mentioned as one of a group. Nobody else is "you".
2. I never have to guess who "she", "he", "it" or "they" is: that participant has been named, and no other that was recently mentioned goes by that word.
3. A name isn't repeated where a pronoun would be clear.
4. A verb agrees with the word that I see: "you share", "Alex shares", "they share".
5. An object is reflexive when it's the subject of its clause, and only then.
6. The author's words and the caller's names reach me as they were written. A mistake in the markup or the cast is refused, and never printed.
