// Works out the two forms that a verb can need: the one after "they" and the one after "she".
import unicode
import ./grammar { Number, capitalize, starts_with_capital }
import ./verb_lists

pub data Verb { plural: Text, singular: Text }

pub fn Verb.form_for(self, number: Number) -> Str {
  match number {
    :singular => @singular
    :plural => @plural
  }
}

// Conjugates one word, written as it would be after "they". Returns none for anything else, such as
// "sign up" or "shares", which would otherwise be printed as "sign ups" and "shareses".
pub fn conjugate(word: Str) -> Verb? {
  if not is_shouted(word) { return conjugate_as_written(word) }
  verb = try conjugate_as_written(word.lower_ascii())
  Verb { plural: verb.plural.upper_ascii(), singular: verb.singular.upper_ascii() }
}

// Capitals without a vowel are initials, which take a small ending, as in "DMs".
fn is_shouted(word: Str) -> Bool {
  word == word.upper_ascii() and word.chars.any(c => c is 'A' | 'E' | 'I' | 'O' | 'U' | 'Y')
}

fn conjugate_as_written(word: Str) -> Verb? {
  // Only the last part of "co-own" changes.
  start = if word.find_last('-') is some(hyphen) { hyphen + 1 } else { 0 }
  if start == word.size or not word.chars.all(is_word_char) { return none }
  verb = try conjugate_unhyphenated(word[start..])
  Verb { plural: word[..start] + verb.plural, singular: word[..start] + verb.singular }
}

fn is_word_char(c: Char) -> Bool { unicode.is_letter(c) or c is '-' | '\'' | '’' }

fn conjugate_unhyphenated(word: Str) -> Verb? {
  for negation in ["n't", "n’t"] {
    stem = word.strip_suffix(negation) else continue
    verb = irregular(stem) else unchanging(stem)
    return Verb { plural: verb.plural + negation, singular: verb.singular + negation }
  }

  // Other contractions can't follow every subject: "the admins're".
  if not word.chars.all(unicode.is_letter) { return none }
  if irregular(word) is some(verb) { return verb }

  lower = word.lower_ascii()
  if verb_lists.modals.has(lower) or is_past(lower) { return unchanging(word) }
  Verb { plural: word, singular: try regular_singular(word) }
}

fn unchanging(word: Str) -> Verb { Verb { plural: word, singular: word } }

fn irregular(word: Str) -> Verb? {
  (plural, singular) = try verb_lists.irregular_forms(word.lower_ascii())
  if not starts_with_capital(word) { return Verb { plural, singular } }
  Verb { plural: capitalize(plural), singular: capitalize(singular) }
}

fn is_past(word: Str) -> Bool {
  if verb_lists.presents_that_look_past.has(word) { return false }
  if word.ends_with("ed") and not word.ends_with("eed") { return true }

  verb_lists.pasts.has(word) or verb_lists.prefixes.any(prefix => {
    word.strip_prefix(prefix) is some(stem) and verb_lists.pasts.has(stem)
  })
}

fn regular_singular(word: Str) -> Text? {
  if ends_with_any(word, ["ss", "us", "sh", "ch", "x", "z", "do", "go"]) { return "{word}es" }
  if word.ends_with("s") { return none }
  if ends_with_any(word, ["ay", "ey", "oy", "uy"]) { return "{word}s" }
  if word.strip_suffix("y") is some(stem) { "{stem}ies" } else { "{word}s" }
}

fn ends_with_any(word: Str, endings: [Str]) -> Bool {
  endings.any(ending => word.ends_with(ending))
}
