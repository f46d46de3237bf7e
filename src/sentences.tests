fn ends_in(text: Str) -> Size { count_ends([:text(text)])[0] }

expect ends_in(each(". ", "!\n", " it. Then ", ` "Why?" `, " “Go.” ", " notes.txt. 3 people ")) == 1

expect ends_in(" left. It rained! (Hard.) Then ") == 3
expect ends_in(each("", ".", " Dr. ", " J. Smith ", " on Jan. 5 ", ` "Hi!" to `, " v1.2 ")) == 0
expect ends_in(each(" ‘Go.’ ", " on line 5. ", " in column x. ")) == 1

expect ends_in(" {each("Mr", "Mrs", "Ms", "Mx", "Prof", "St", "vs", "e.g", "Sept", "Dec")}. ") == 0
