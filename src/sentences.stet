// Finds where sentences end in the plain text between two marks.
import unicode

const closers = ascii_set(`"')`)

const abbreviations: List<Text> = [
  "Mr", "Mrs", "Ms", "Mx", "Dr", "Prof", "St", "No", "vs", "e.g", "i.e",
  "Jan", "Feb", "Mar", "Apr", "Jun", "Jul", "Aug", "Sep", "Sept", "Oct", "Nov", "Dec",
]

// A sentence ends at a full stop, ! or ? and a space, unless a small letter comes next.
pub fn count_ends(text: Str) -> Size {
  words = text.words().list()
  var ends: Size = 0
  for at, word in words {
    may_start_next = match words.get(at + 1) {
      some(next) => not (next.chars.first() is some(first) and unicode.is_lower(first))
      none => not text.ends_with(word)
    }

    if may_start_next and is_last_word(word) { ends += 1 }
  }

  ends
}

fn is_last_word(word: Str) -> Bool {
  straight = word.replace("”", `"`).replace("’", "'")
  bare = straight.trim_chars(closers)
  stem = bare.strip_suffix(".") else return bare.ends_with("!") or bare.ends_with("?")
  is_initial = stem.char_count() == 1 and stem.chars.all(unicode.is_upper)
  not is_initial and not abbreviations.has(stem)
}

expect count_ends(each(". ", "!\n", " it. Then ", ` "Why?" `, " “Go.” ", " notes.txt. 3 people "))
  == 1

expect count_ends(" left. It rained! (Hard.) Then ") == 3
expect count_ends(each("", ".", " Dr. ", " J. Smith ", " on Jan. 5 ", ` "Hi!" to `, " v1.2 ")) == 0
expect count_ends(each(" ‘Go.’ ", " on line 5. ", " in column x. ")) == 1

expect count_ends(" {each("Mr", "Mrs", "Ms", "Mx", "Prof", "St", "vs", "e.g", "Sept", "Dec")}. ")
  == 0
