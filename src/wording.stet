// Puts a mention into words, once it's been decided what kind of words they are.
import unicode
import ./counting { Limit }
import ./grammar { Form, Number, capitalize }
import ./mention { Choice, Mention }
import ./participant { Participant }
import ./pronouns { is_form_of_you, singular_you }
import ./rules

// The words and their number are made together, so that a verb can only agree with what's printed.
pub data Phrase { text: Text, number: Number }

pub fn phrase(mention: Mention, choice: Choice, limit: Limit?, viewer: Str?) -> Phrase {
  claim if choice is :reflexive { rules.is_reflexive_for(result, mention, viewer) }
  claim if choice is :pronoun { rules.is_pronoun_for(result, mention, viewer) }
  claim if choice is :name and not rules.is_reflexive(mention, viewer) {
    rules.is_name_for(result, mention, viewer)
  }

  claim if choice is :name { rules.shows_subject(result, mention, viewer) }

  pronouns = mention.party.pronouns_for(viewer)
  word = match choice {
    :name => return named_phrase(mention, limit, viewer)
    :pronoun => pronouns.word(mention.form)
    :reflexive => pronouns.reflexive
  }

  Phrase { text: with_case(word, mention.is_capital), number: pronouns.verb_number }
}

fn with_case(text: Str, is_capital: Bool) -> Text {
  if is_capital { capitalize(text) } else { text }
}

// Lists the party, with any pronouns first, as in "herself, you, Sam and 3 others".
fn named_phrase(mention: Mention, limit: Limit?, viewer: Str?) -> Phrase {
  claim if not rules.is_reflexive(mention, viewer) { rules.is_name_for(result, mention, viewer) }
  claim rules.shows_subject(result, mention, viewer)

  has_viewer = mention.party.includes(viewer)
  subject = mention.reflexive_part(viewer)
  count = mention.count(limit, viewer)
  spec first = mention.party.participants[0]
  spec is_lone =
    not mention.party.is_list() and not has_viewer and not rules.is_reflexive(mention, viewer)
  prove if is_lone { subject is none } by {
    if mention.subject is some(part) { prove part.ids.has(part.participants[0].id) }
  }

  var items = List<Text>()
  if subject is some(part) { items.push(part.pronouns_for(viewer).reflexive) }
  if has_viewer and not (subject is some(part) and part.includes(viewer)) {
    items.push(singular_you.word(mention.form))
  }

  var can_take_capital = true
  for at, participant in mention.party.participants {
    invariant if is_lone and at == 1 {
      items[0].bytes == rules.as_printed(first.name) + ending(first, mention.form).bytes
        and can_take_capital == first.is_description
    }

    invariant if subject is some(part) { items.first() == rules.reflexive(part, viewer) }

    if viewer == participant.id or (subject is some(part) and part.ids.has(participant.id)) {
      continue
    }

    if count.has(at, mention.party, subject, viewer) { continue }
    if items.is_empty() { can_take_capital = participant.is_description }

    // It's "Dana, Mia and Sam's folder", but "your, Mia's and Sam's folder".
    takes_ending = has_viewer or (count.size == 0 and at == mention.party.participants.size - 1)
    var name = printed_name(participant.name)
    if mention.party.stands_for(participant, viewer) { name.insert(0, "the rest of ") }
    if takes_ending { name.add(ending(participant, mention.form)) }
    items.push(name)
  }

  if count.size > 0 { items.push(count_words(count.size, mention.form)) }

  Phrase {
    text: with_case(join_with_and(items), mention.is_capital and can_take_capital),
    number: if has_viewer { :plural } else { mention.party.number() },
  }
}

// Without quotes, someone who's named "You" would pass for the viewer.
fn printed_name(name: Str) -> Text {
  claim result.bytes == rules.as_printed(name)

  if is_form_of_you(unicode.trim(name)) { "\"{name}\"" } else { name }
}

fn ending(participant: Participant, form: Form) -> Str {
  if form is :subject | :object { return "" }
  ends_in_s = participant.name.ends_with("s") or participant.name.ends_with("S")
  if participant.number is :plural and ends_in_s { "'" } else { "'s" }
}

fn count_words(count: Int, form: Form) -> Text {
  words = count.with_noun("other")
  if form is :subject | :object { return words }
  words + if count == 1 { "'s" } else { "'" }
}

fn join_with_and(items: [Text]) -> Text {
  claim if items.first() is some(first) { result.starts_with(first) }
  claim if items is [only] { result == only }

  var text = ""
  for at, item in items {
    if at > 0 {
      text.add(if at == items.size - 1 { " and " } else { ", " })
    }

    text.add(item)
  }

  text
}
