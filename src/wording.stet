// Puts a mention into words, once it's been decided what kind of words they are.
import unicode
import ./grammar { Form, Number, capitalize }
import ./listing { Limit, Listing }
import ./mention { Choice, Mention }
import ./participant { Participant }
import ./pronouns { is_form_of_you, singular_you }
import ./rules

// The words and their number are made together, so that a verb can only agree with what's printed.
pub data Phrase { text: Text, number: Number }

pub fn phrase(mention: Mention, choice: Choice, limit: Limit?, viewer: Str?) -> Phrase {
  claim if choice is :reflexive { rules.is_reflexive_for(result, mention, viewer) }
  claim if choice is :pronoun { rules.is_pronoun_for(result, mention, viewer) }
  claim if choice is :name and not rules.is_reflexive(mention, viewer) {
    rules.is_name_for(result, mention, viewer)
  }

  claim if choice is :name { rules.shows_subject(result, mention, viewer) }

  pronouns = mention.party.pronouns_for(viewer)
  word = match choice {
    :name => return named_phrase(mention, limit, viewer)
    :pronoun => pronouns.word(mention.form)
    :reflexive => pronouns.reflexive
  }

  Phrase { text: with_case(word, mention.is_capital), number: pronouns.verb_number }
}

fn with_case(text: Str, is_capital: Bool) -> Text {
  if is_capital { capitalize(text) } else { text }
}

// Spells a mention out, as one name or as a list.
fn named_phrase(mention: Mention, limit: Limit?, viewer: Str?) -> Phrase {
  claim if not rules.is_reflexive(mention, viewer) { rules.is_name_for(result, mention, viewer) }
  claim rules.shows_subject(result, mention, viewer) by {
    if mention.subject is some(subject) { prove subject.ids.has(subject.participants[0].id) }
  }

  has_viewer = mention.party.includes(viewer)
  if has_viewer or mention.party.is_list() {
    return list_phrase(mention.listing(limit, viewer), has_viewer, mention.form, mention.is_capital)
  }

  only = mention.party.participants[0]
  name = printed_name(only.name) + ending(only, mention.form)
  Phrase { text: with_case(name, mention.is_capital and only.is_description), number: only.number }
}

// Words a list, as in "herself, you, the rest of the team, Sam and 3 others".
fn list_phrase(listing: Listing, has_viewer: Bool, form: Form, is_capital: Bool) -> Phrase {
  claim result.number is :plural
  claim if listing.reflexive is some(part) and not is_capital {
    result.text.starts_with(rules.reflexive_word(part, listing.viewer))
  }

  var items = pronouns_in(listing, has_viewer, form)

  // With no pronoun it begins with its first name, which is never counted.
  can_take_capital = not items.is_empty() or listing.party.participants[0].is_description

  add_names(edit items, listing, has_viewer, form)
  if listing.count > 0 { items.push(count_words(listing.count, form)) }
  text = join_with_and(items)
  Phrase {
    text: if is_capital and can_take_capital { capitalize(text) } else { text },
    number: :plural,
  }
}

// Returns its reflexive, and then "you" unless the reflexive already stands for the viewer.
fn pronouns_in(listing: Listing, has_viewer: Bool, form: Form) -> List<Text> {
  var pronouns = List<Text>(), needs_you = has_viewer
  if listing.reflexive is some(part) {
    pronouns.push(part.pronouns_for(listing.viewer).reflexive)
    if part.includes(listing.viewer) { needs_you = false }
  }

  if needs_you { pronouns.push(singular_you.word(form)) }
  pronouns
}

fn add_names(edit items: List<Text>, listing: Listing, has_viewer: Bool, form: Form) {
  participants = listing.party.participants
  for at, participant in participants {
    var name = match listing.shown_as(at) {
      none | some(:in_reflexive | :viewer) => continue
      some(:own_group) => "the rest of " + printed_name(participant.name)
      some(:own_body | :other) => printed_name(participant.name)
    }

    // It's "Dana, Mia and Sam's folder", but "your, Mia's and Sam's folder".
    is_last_item = listing.count == 0 and at == participants.size - 1
    if has_viewer or is_last_item { name.add(ending(participant, form)) }
    items.push(name)
  }
}

// Without quotes, someone who's named "You" would pass for the viewer.
fn printed_name(name: Str) -> Text {
  claim result.bytes == rules.as_printed(name)

  if is_form_of_you(unicode.trim(name)) { "\"{name}\"" } else { name }
}

fn ending(participant: Participant, form: Form) -> Str {
  if form is :subject | :object { return "" }
  ends_in_s = participant.name.ends_with("s") or participant.name.ends_with("S")
  if participant.number is :plural and ends_in_s { "'" } else { "'s" }
}

fn count_words(count: Int, form: Form) -> Text {
  words = count.with_noun("other")
  if form is :subject | :object { return words }
  words + if count == 1 { "'s" } else { "'" }
}

fn join_with_and(items: [Text]) -> Text {
  claim if items.first() is some(first) { result.starts_with(first) }
  claim if items is [only] { result == only }

  var text = ""
  text.reserve(48)  // Most lists fit, and so are never moved as they grow.
  for at, item in items {
    if at > 0 {
      text.add(if at == items.size - 1 { " and " } else { ", " })
    }

    text.add(item)
  }

  text
}
