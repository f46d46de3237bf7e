// Which words a viewer reads for a mention, and the number that they give a verb.
part of rules

// What a viewer has to read for a mention, and the number that those words give a verb.
pub spec fn is_right(phrase: Phrase, mention: Mention, recent: [Telling], viewer: Str?) -> Bool {
  if is_reflexive(mention, viewer) { return is_reflexive_for(phrase, mention, viewer) }
  if is_clear(mention, recent, viewer) { return is_pronoun_for(phrase, mention, viewer) }
  is_name_for(phrase, mention, viewer)
}

pub spec fn is_reflexive_for(phrase: Phrase, mention: Mention, viewer: Str?) -> Bool {
  party = mention.party
  number = if has_viewer(party, viewer) { Number.plural } else { third_person(party).verb_number }
  is_word(phrase, reflexive_word(party, viewer), number, mention.is_capital)
}

pub spec fn reflexive_word(party: Party, viewer: Str?) -> Text {
  if not has_viewer(party, viewer) { return third_person(party).reflexive }
  is_alone = lone(party) is some(only) and viewer == only.id and only.number is :singular
  if is_alone { "yourself" } else { "yourselves" }
}

// Whether an object that includes its subject begins with that subject's reflexive. This leaves out
// one that takes a capital.
pub spec fn shows_subject(phrase: Phrase, mention: Mention, viewer: Str?) -> Bool {
  if includes_subject(mention, viewer)
      and not is_reflexive(mention, viewer)
      and not mention.is_capital {
    mention.subject is some(subject) and phrase.text.starts_with(reflexive_word(subject, viewer))
  }
}

// A pronoun brings its own number, whatever the number of the name that it stands for.
pub spec fn is_pronoun_for(phrase: Phrase, mention: Mention, viewer: Str?) -> Bool {
  if has_viewer(mention.party, viewer) {
    return is_word(phrase, you(mention.form), :plural, mention.is_capital)
  }

  pronouns = third_person(mention.party)
  is_word(phrase, word_for(pronouns, mention.form), pronouns.verb_number, mention.is_capital)
}

// This only gives the number of a list, of a group that has the viewer in it, or of a description
// that takes a capital.
pub spec fn is_name_for(phrase: Phrase, mention: Mention, viewer: Str?) -> Bool {
  only = lone(mention.party) else return phrase.number is :plural
  if has_viewer(mention.party, viewer) { return phrase.number is :plural }

  keeps_case = not (mention.is_capital and only.is_description)
  phrase.number == only.number
    and if keeps_case {
      phrase.text.bytes == as_printed(only.name) + ending(only, mention.form).bytes
    }
}

pub spec fn as_printed(name: Str) -> [u8] {
  if reads_as_you(name) { ['"'] + name.bytes + ['"'] } else { name.bytes }
}

spec fn reads_as_you(name: Str) -> Bool {
  any word in ["you", "your", "yours", "yourself", "yourselves"] {
    unicode.trim(name).equals_no_case_ascii(word)
  }
}

// Whether a reader could take any of these words to mean themself.
pub spec fn has_form_of_you(pronouns: Pronouns) -> Bool {
  any word in ["you", "your", "yours", "yourself", "yourselves"] {
    goes_by(pronouns, word) or unicode.equals_no_case(word, pronouns.reflexive)
  }
}

spec fn ending(owner: Participant, form: Form) -> Str {
  match form {
    :subject | :object => ""
    else => if owner.number is :plural and owner.name.bytes.last() is some('s' | 'S') {
      "'"
    } else {
      "'s"
    }
  }
}

spec fn is_word(phrase: Phrase, word: Str, number: Number, is_capital: Bool) -> Bool {
  phrase.number == number and phrase.text == if is_capital { capitalize(word) } else { word }
}

spec fn you(form: Form) -> Str {
  match form {
    :subject | :object => "you"
    :possessive => "your"
    :independent => "yours"
  }
}
