// The terms of English grammar that the other modules share.
import unicode

pub type Number = singular | plural

// The job that a mention does in its sentence. An author picks one by the matching form of "they".
pub table Form | keyword: Str {
  subject      | "they"
  object       | "them"
  possessive   | "their"
  independent  | "theirs"
}

pub fn starts_with_capital(text: Str) -> Bool {
  text.chars.first() is some(first) and unicode.is_upper(first)
}

pub fn capitalize(text: Str) -> Text {
  first = text.chars.first() else return ""
  "{unicode.title_char(first)}{text[first.utf8_size()..]}"
}

expect capitalize("élan vital") == "Élan vital"
expect capitalize("") == ""
