// Finds where sentences end, by reading the markup as the words that it stands for.
import unicode
import ./grammar { starts_with_capital }
import ./markup { Token }

const openers = `"'([{“‘«`
const closers = `"')]}”’»`

const abbreviations: List<Text> = [
  "Mr", "Mrs", "Ms", "Mx", "Dr", "Prof", "St", "No", "vs",
  "Jan", "Feb", "Mar", "Apr", "Jun", "Jul", "Aug", "Sep", "Sept", "Oct", "Nov", "Dec",
]

// What's printed between two spaces, which may come from several tokens.
type Word {
  text: Text = "",
  starts_with_mark: Bool,
  // The index of the token that it ends in, or of the last `{<}` that comes straight after it.
  last_token: Size,
  // Whether a space comes next, other than a no-break one.
  has_break: Bool = false,
}

// Returns how many sentences end in each token.
pub fn count_ends(tokens: [Token]) -> List<Size> {
  words = words_in(tokens)
  var ends = List<Size>.filled(tokens.size, 0)
  for at, word in words {
    if ends_sentence(word, words.get(at + 1)) { ends[word.last_token] += 1 }
  }

  ends
}

// A sentence ends at a full stop, ! or ? and a space, unless a small letter comes next.
fn ends_sentence(word: Word, next: read Word?) -> Bool {
  if not word.has_break { return false }
  if next?.text.chars.first() is some(first) and unicode.is_lower(first) { return false }

  (_, opened) = unicode.split_prefix_where(word.text, c => openers.chars.has(c))
  (bare, _) = unicode.split_suffix_where(opened, c => closers.chars.has(c))
  stem = bare.strip_suffix(".") else return bare.ends_with("!") or bare.ends_with("?")

  // A name has a capital anywhere, but an author only gives one to a mark that begins a sentence.
  next?.starts_with_mark == true or not ends_in_abbreviation(stem)
}

// `stem` is a word without its last full stop. Anything but a letter may come before the
// abbreviation, as in "5–Feb" and "3p.m".
pub fn ends_in_abbreviation(stem: Str) -> Bool {
  (before, letters) = unicode.split_suffix_where(stem, unicode.is_letter)
  if letters.char_count() != 1 { return abbreviations.has(letters) }

  // A single initial has to be the whole word, since "R&D." and "$5M." end sentences.
  earlier = before.strip_suffix(".") else return before.is_empty() and starts_with_capital(letters)
  (_, initial) = unicode.split_suffix_where(earlier, unicode.is_letter)
  initial.char_count() == 1
}

fn words_in(tokens: [Token]) -> List<Word> {
  var words = List<Word>(), is_in_word = false
  for at, token in tokens {
    if token is :end_clause and is_in_word and edit words.last() is some(word) {
      if word.last_token == at - 1 { word.last_token = at }
    }

    for c in spelling(token).chars {
      if not c.is_space() and not is_in_word {
        starts_with_mark = token is :mention(_) | :verb(_) | :inverted_verb(_)
        words.push(Word { starts_with_mark, last_token: at })
      }

      is_in_word = not c.is_space()
      edit word = words.last() else continue
      if is_in_word {
        word.text.push_char(c)
        word.last_token = at
      } else if c is not '\u{a0}' | '\u{2007}' | '\u{202f}' {
        word.has_break = true
      }
    }
  }

  words
}

// A mark is spelled as a word that has its case, and no punctuation. A value's case isn't known.
fn spelling(token: Token) -> Str {
  match token {
    :text(text) => text
    :mention(mark) => if mark.is_capital { "They" } else { "they" }
    :verb(verb) | :inverted_verb(verb) => if starts_with_capital(verb.plural) { "Do" } else { "do" }
    :value(_) => "0"
    :begin_clause(_) | :end_clause => ""
  }
}
