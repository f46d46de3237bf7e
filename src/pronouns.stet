// Sets of personal pronouns.
import unicode
import ./grammar { Form, Number }

pub data Pronouns {
  subject: Text,
  object: Text,
  possessive: Text,
  independent: Text,
  reflexive: Text,
  // The number of a verb that follows `subject`. It only counts for custom words, since "they" is
  // always plural, even of one person, and "she", "he" and "it" are always singular.
  verb_number: Number,
}

// Takes the words in the order of "she", "her", "her", "hers" and "herself".
pub fn Pronouns.new(
  subject: Str,
  object: Str,
  possessive: Str,
  independent: Str,
  reflexive: Str,
  verb_number: Number = :singular,
) -> Pronouns {
  Pronouns { subject, object, possessive, independent, reflexive, verb_number }
}

pub fn Pronouns.she() -> Pronouns { Pronouns("she", "her", "her", "hers", "herself") }
pub fn Pronouns.he() -> Pronouns { Pronouns("he", "him", "his", "his", "himself") }
pub fn Pronouns.it() -> Pronouns { Pronouns("it", "it", "its", "its own", "itself") }

// For anyone but a single person or thing, the reflexive becomes "themselves".
pub fn Pronouns.they() -> Pronouns { Pronouns { ..plural_they, reflexive: "themself" } }

pub const plural_they = Pronouns("they", "them", "their", "theirs", "themselves", :plural)
pub const singular_you = Pronouns("you", "you", "your", "yours", "yourself", :plural)
pub const plural_you = Pronouns { ..singular_you, reflexive: "yourselves" }

const forms_of_you = ["you", "your", "yours", "yourself", "yourselves"]

internal fn Pronouns.word(self, form: Form) -> Str {
  match form {
    :subject => @subject
    :object => @object
    :possessive => @possessive
    :independent => @independent
  }
}

// Different sets can have a word in common, as ze/hir and ze/zir do. A reader can't tell "Her"
// from "her".
internal fn Pronouns.has(self, word: Str) -> Bool {
  unicode.equals_no_case(word, @subject)
    or unicode.equals_no_case(word, @object)
    or unicode.equals_no_case(word, @possessive)
    or unicode.equals_no_case(word, @independent)
}

// This ignores case in any alphabet, as `has` does, so that no pronoun that's accepted can be the
// same word as "you" there. That also refuses "yourſ", whose long s is a kind of s.
internal fn Pronouns.has_you(self) -> Bool {
  forms_of_you.any(form => @has(form) or unicode.equals_no_case(form, @reflexive))
}

internal fn Pronouns.has_blank(self) -> Bool {
  Form.all.any(form => @word(form).is_blank()) or @reflexive.is_blank()
}

// This is for names, and only ignores ASCII case. A name in other letters, even "Yourſ", is a
// lookalike, and those are printed as they were given.
pub fn is_form_of_you(word: Str) -> Bool {
  forms_of_you.any(form => word.equals_no_case_ascii(form))
}
