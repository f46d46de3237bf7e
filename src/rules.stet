// The rules of NOTES.md, as terms for claims. Nothing here runs, and it's kept apart from the code
// that it judges, so that one slip can't change both.
import unicode
import ./counting { Limit }
import ./grammar { Form, Number, capitalize }
import ./mention { Mention }
import ./merging { JoinedMarks }
import ./participant { Participant }
import ./party { Party }
import ./pronouns { Pronouns, plural_they }
import ./telling { Telling }
import ./wording { Phrase }

// What a viewer has to read for a mention, and the number that those words give a verb.
pub spec fn is_right(phrase: Phrase, mention: Mention, recent: [Telling], viewer: Str?) -> Bool {
  if is_reflexive(mention, viewer) { return is_reflexive_for(phrase, mention, viewer) }
  if is_clear(mention, recent, viewer) { return is_pronoun_for(phrase, mention, viewer) }
  is_name_for(phrase, mention, viewer)
}

pub spec fn is_reflexive_for(phrase: Phrase, mention: Mention, viewer: Str?) -> Bool {
  party = mention.party
  number = if has_viewer(party, viewer) { Number.plural } else { third_person(party).verb_number }
  is_word(phrase, reflexive(party, viewer), number, mention.is_capital)
}

pub spec fn reflexive(party: Party, viewer: Str?) -> Text {
  if not has_viewer(party, viewer) { return third_person(party).reflexive }
  is_alone = lone(party) is some(only) and viewer == only.id and only.number is :singular
  if is_alone { "yourself" } else { "yourselves" }
}

// Whether an object that includes its subject begins with that subject's reflexive. This leaves out
// one that takes a capital.
pub spec fn shows_subject(phrase: Phrase, mention: Mention, viewer: Str?) -> Bool {
  if includes_subject(mention, viewer)
      and not is_reflexive(mention, viewer)
      and not mention.is_capital {
    mention.subject is some(subject) and phrase.text.starts_with(reflexive(subject, viewer))
  }
}

// A pronoun brings its own number, whatever the number of the name that it stands for.
pub spec fn is_pronoun_for(phrase: Phrase, mention: Mention, viewer: Str?) -> Bool {
  if has_viewer(mention.party, viewer) {
    return is_word(phrase, you(mention.form), :plural, mention.is_capital)
  }

  pronouns = third_person(mention.party)
  is_word(phrase, word_for(pronouns, mention.form), pronouns.verb_number, mention.is_capital)
}

// This only gives the number of a list, of a group that has the viewer in it, or of a description
// that takes a capital.
pub spec fn is_name_for(phrase: Phrase, mention: Mention, viewer: Str?) -> Bool {
  only = lone(mention.party) else return phrase.number is :plural
  if has_viewer(mention.party, viewer) { return phrase.number is :plural }

  keeps_case = not (mention.is_capital and only.is_description)
  phrase.number == only.number
    and if keeps_case {
      phrase.text.bytes == as_printed(only.name) + ending(only, mention.form).bytes
    }
}

pub spec fn as_printed(name: Str) -> [u8] {
  if reads_as_you(name) { ['"'] + name.bytes + ['"'] } else { name.bytes }
}

spec fn reads_as_you(name: Str) -> Bool {
  any word in ["you", "your", "yours", "yourself", "yourselves"] {
    unicode.trim(name).equals_no_case_ascii(word)
  }
}

// Whether a reader could take any of these words to mean themself.
pub spec fn has_form_of_you(pronouns: Pronouns) -> Bool {
  any word in ["you", "your", "yours", "yourself", "yourselves"] {
    goes_by(pronouns, word) or unicode.equals_no_case(word, pronouns.reflexive)
  }
}

spec fn ending(owner: Participant, form: Form) -> Str {
  match form {
    :subject | :object => ""
    else => if owner.number is :plural and owner.name.bytes.last() is some('s' | 'S') {
      "'"
    } else {
      "'s"
    }
  }
}

spec fn is_word(phrase: Phrase, word: Str, number: Number, is_capital: Bool) -> Bool {
  phrase.number == number and phrase.text == if is_capital { capitalize(word) } else { word }
}

spec fn you(form: Form) -> Str {
  match form {
    :subject | :object => "you"
    :possessive => "your"
    :independent => "yours"
  }
}

pub spec fn is_reflexive(mention: Mention, viewer: Str?) -> Bool {
  mention.form is :object
    and mention.subject is some(subject)
    and are_same(subject, mention.party, viewer)
}

pub spec fn holds_subject(mention: Mention, viewer: Str?) -> Bool {
  mention.form is :object
    and mention.subject is some(subject)
    and holds(mention.party, subject)
    and are_told_alike(subject, mention.party, viewer)
}

// A group only stands for a member who's the viewer, and is the subject alone.
pub spec fn includes_subject(mention: Mention, viewer: Str?) -> Bool {
  holds_subject(mention, viewer)
    or (mention.form is :object
      and mention.subject is some(subject)
      and lone(subject) is some(only)
      and viewer == only.id
      and has_viewer(mention.party, viewer))
}

pub spec fn reflexive_part(mention: Mention, viewer: Str?) -> Frozen<Party>? {
  if includes_subject(mention, viewer) { mention.subject } else { none }
}

// The number in the count of a list that's spelled out, with a reflexive for those in `subject`.
pub spec fn count_size(party: Party, subject: Frozen<Party>?, limit: Limit?, viewer: Str?) -> Int {
  left_over(party, subject, limit, viewer) + unlisted(party, subject)
}

// Whether the participant at this index is in that count.
pub spec fn is_counted(
  party: Party,
  at: Int,
  subject: Frozen<Party>?,
  limit: Limit?,
  viewer: Str?,
) -> Bool {
  participant = party.participants.get(at) else return false
  most = limit else return false
  can_be_counted(participant, subject, viewer)
    and remaining(party.participants[..at], party, subject, viewer) >= most
    and left_over(party, subject, limit, viewer) > 0
}

// How many listed participants are in that count.
pub spec fn left_over(party: Party, subject: Frozen<Party>?, limit: Limit?, viewer: Str?) -> Int {
  most = limit else return 0
  over = past_limit(party.participants, party, subject, most, viewer)
  if over >= 2 or (over == 1 and unlisted(party, subject) > 0) { over } else { 0 }
}

// How many of a party's first participants can be counted, and come after its limit is used up.
pub spec fn past_limit(
  first: [Participant],
  party: Party,
  subject: Frozen<Party>?,
  most: Int,
  viewer: Str?,
) -> Int {
  last = first.last() else return 0
  before = first[..first.size - 1]
  is_past =
    can_be_counted(last, subject, viewer) and remaining(before, party, subject, viewer) >= most
  past_limit(before, party, subject, most, viewer) + if is_past { 1 } else { 0 }
}

// How many of these participants of a party use up its limit.
pub spec fn remaining(
  participants: [Participant],
  party: Party,
  subject: Frozen<Party>?,
  viewer: Str?,
) -> Int {
  participants.count(participant => {
    not is_you(party, participant, viewer)
      and not (subject is some(part) and part.ids.has(participant.id))
  })
}

pub spec fn countable(participants: [Participant], subject: Frozen<Party>?, viewer: Str?) -> Int {
  participants.count(participant => can_be_counted(participant, subject, viewer))
}

// A group of the viewer's never can, even from the outside.
pub spec fn can_be_counted(
  participant: Participant,
  subject: Frozen<Party>?,
  viewer: Str?,
) -> Bool {
  not participant.includes(viewer) and not (subject is some(part) and part.ids.has(participant.id))
}

pub spec fn unlisted(party: Party, subject: Frozen<Party>?) -> Int {
  party.crowds.entry_list().sum(crowd => {
    if subject is some(part) and part.crowds.has(crowd.key) { 0 } else { Int(crowd.value) }
  })
}

// Whether the marks of a series have to be told to this viewer as one mark.
pub spec fn are_one_mark(joined: JoinedMarks, limit: Limit?, viewer: Str?) -> Bool {
  share_someone(joined.marks)
    or joined.marks.count(mark => has_viewer(mark.party, viewer)) >= 2
    or split_subject(joined.marks, joined.whole, viewer)
    or count_size(joined.whole.party, reflexive_part(joined.whole, viewer), limit, viewer) > 0
}

pub spec fn split_subject(marks: [Mention], whole: Mention, viewer: Str?) -> Bool {
  holds_subject(whole, viewer) and every mark in marks { not holds_subject(mark, viewer) }
}

pub spec fn share_someone(marks: [Mention]) -> Bool {
  any at, mark in marks {
    any earlier in marks[..at] { earlier.party.ids.has_any(mark.party.ids) }
  }
}

// Whether the viewer could tell who a pronoun meant.
pub spec fn is_clear(mention: Mention, recent: [Telling], viewer: Str?) -> Bool {
  meant = mention.party
  if lone(meant) is some(only) and viewer == only.id { return true }

  // "She adds them" reads as if she added other people.
  if includes_subject(mention, viewer) { return false }
  is_known(mention, recent, viewer)
    and every earlier in recent { not is_confusing(earlier, mention, viewer) }
}

// Whether an earlier mention has someone else that this one's pronoun could be taken for.
pub spec fn is_confusing(earlier: Telling, mention: Mention, viewer: Str?) -> Bool {
  meant = mention.party
  if has_viewer(meant, viewer) { return is_another_you(earlier, mention, viewer) }
  shares(earlier, word_for(third_person(meant), mention.form), mention, viewer)
}

// Each of them has to have been mentioned, and a list has to have been mentioned as a whole. A
// count is enough for its own list, but not for those whom a reflexive in that list stood for.
pub spec fn is_known(mention: Mention, recent: [Telling], viewer: Str?) -> Bool {
  meant = mention.party
  if lone(meant) is not none { return are_introduced(meant, recent, viewer) }
  (are_introduced(meant, recent, viewer) and any earlier in recent {
    are_same(taken_for(earlier.mention, mention), meant, viewer)
      or ends_list(earlier.mention, meant, viewer)
  })
    or any earlier in recent {
      earlier.has_count
        and are_same(earlier.mention.party, meant, viewer)
        and if earlier.holds_subject and earlier.mention.subject is some(subject) {
          are_introduced(subject, recent, viewer)
        }
    }
}

spec fn are_introduced(party: Party, recent: [Telling], viewer: Str?) -> Bool {
  party.crowds.size == 0 and every participant in party.participants {
    any earlier in recent {
      introduces(earlier, participant.id)
        and is_body(earlier.mention.party, participant, viewer)
          == is_body(party, participant, viewer)
    }
  }
}

pub spec fn tells_list(mention: Mention, list: Party, viewer: Str?) -> Bool {
  are_same(mention.party, list, viewer) or ends_list(mention, list, viewer)
}

spec fn ends_list(mention: Mention, list: Party, viewer: Str?) -> Bool {
  mention.joined is some(joined) and not joined.has_others and are_same(joined.party, list, viewer)
}

// To a possessive that follows joined marks, their people are in one role.
spec fn taken_for(earlier: Mention, mention: Mention) -> Party {
  match mention.follows {
    some(marks) if earlier.in_series == marks.series => marks.party
    else => earlier.party
  }
}

// A mention introduces all of its people, apart from any that it hides or a reflexive stands for.
pub spec fn introduces(told: Telling, id: Str) -> Bool {
  told.mention.party.ids.has(id)
    and not hides(told, id)
    and not (told.holds_subject and told.mention.subject is some(subject) and subject.ids.has(id))
}

pub spec fn hides(told: Telling, id: Str) -> Bool {
  told.mention.party.ids.has(id) and told.mentioned is some(ids) and not ids.has(id)
}

// Whether a telling mentions just those that it should, and knows whether it has a count. With
// a limit or unlisted people, this leaves out which of a list's people a reflexive mentions.
pub spec fn is_remembered(told: Telling, recent: [Telling], limit: Limit?, viewer: Str?) -> Bool {
  mention = told.mention
  if told.holds_subject != holds_subject(mention, viewer) { return false }
  if not is_reflexive(mention, viewer) and is_clear(mention, recent, viewer) {
    return told.has_count == (any earlier in recent {
      earlier.has_count and are_same(earlier.mention.party, mention.party, viewer)
    })
      and every id: Text {
        introduces(told, id)
          == (mention.party.ids.has(id)
            and (not told.has_count or was_named_in(mention.party, id, recent, viewer)))
      }
  }

  told.has_count == (count_size(mention.party, reflexive_part(mention, viewer), limit, viewer) > 0)
    and every id: Text {
      introduces(told, id)
        == shows(mention.party, id, reflexive_part(mention, viewer), limit, viewer)
    }
    and if limit is none and mention.party.crowds.size == 0 { told.mentioned is none }
}

pub spec fn was_named_in(list: Party, id: Str, recent: [Telling], viewer: Str?) -> Bool {
  (any earlier in recent {
    tells_list(earlier.mention, list, viewer) and not hides(earlier, id)
  }) and any earlier in recent { introduces(earlier, id) }
}

// Whether a list that's spelled out has this participant, outside of its reflexive and its count.
pub spec fn shows(
  party: Party,
  id: Str,
  subject: Frozen<Party>?,
  limit: Limit?,
  viewer: Str?,
) -> Bool {
  not (subject is some(part) and part.ids.has(id)) and any at, participant in party.participants {
    participant.id == id and not is_counted(party, at, subject, limit, viewer)
  }
}

// Whether this mention or an earlier one spells out the participant who has this id, and doesn't
// just count them.
pub spec fn is_named_by(
  tellings: [Telling],
  slot: Int,
  id: Str,
  limit: Limit?,
  viewer: Str?,
) -> Bool {
  any at, told in tellings {
    at <= slot
      and told.mention.recent_from <= at
      and shows(told.mention.party, id, reflexive_part(told.mention, viewer), limit, viewer)
      and not is_reflexive(told.mention, viewer)
      and not is_clear(told.mention, tellings[told.mention.recent_from..at], viewer)
  }
}

// A pronoun follows an earlier mention, so a chain of them has to begin with a name.
pub proof fn name_comes_first(
  tellings: [Telling],
  slot: Int,
  id: Str,
  limit: Limit?,
  viewer: Str?,
) {
  require every at, told in tellings {
    told.mention.recent_from <= at
      and is_remembered(told, tellings[told.mention.recent_from..at], limit, viewer)
  }

  require 0 <= slot < tellings.size and introduces(tellings[slot], id) and viewer != id
  claim is_named_by(tellings, slot, id, limit, viewer)
  decreases slot

  from = tellings[slot].mention.recent_from
  recent = tellings[from..slot]
  if recent.find_where(earlier => introduces(earlier, id)) is some(at) {
    name_comes_first(tellings, from + at, id, limit, viewer)
  }
}

// Whether "you" could also mean an earlier mention, or the series that it ends.
spec fn is_another_you(earlier: Telling, mention: Mention, viewer: Str?) -> Bool {
  meant = mention.party
  other = taken_for(earlier.mention, mention)
  (has_viewer(other, viewer) and not are_same(other, meant, viewer))
    or (earlier.mention.joined is some(joined)
      and has_viewer(joined.party, viewer)
      and (joined.has_others or not are_same(joined.party, meant, viewer)))
}

// Whether a word that's meant for one mention is also a pronoun of anyone else in an earlier
// mention, or of the series that it ends. Those who are "you" to this viewer don't count.
spec fn shares(earlier: Telling, word: Str, mention: Mention, viewer: Str?) -> Bool {
  party_shares(earlier, word, mention, viewer)
    or (earlier.mention.joined is some(joined)
      and (joined.has_others or not are_same(joined.party, mention.party, viewer))
      and not has_viewer(joined.party, viewer)
      and goes_by(plural_they, word))
}

pub spec fn party_shares(earlier: Telling, word: Str, mention: Mention, viewer: Str?) -> Bool {
  meant = mention.party
  own = earlier.mention.party
  other = taken_for(earlier.mention, mention)
  (not are_same(other, meant, viewer)
      and not has_viewer(other, viewer)
      and goes_by(third_person(other), word))
    or (earlier.has_count and not are_same(own, meant, viewer) and goes_by(plural_they, word))
    or any participant in own.participants {
      goes_by(participant.pronouns, word)
        and not hides(earlier, participant.id)
        and not is_you(own, participant, viewer)
        and not (lone(meant) is some(only) and only.id == participant.id)
    }
}

// The party's one participant, unless it's a list.
pub spec fn lone(party: Party) -> Participant? {
  if party.participants is [only] and party.crowds.size == 0 { only } else { none }
}

// Unlisted people are only the same if they're from the same role.
pub spec fn are_same(a: Party, b: Party, viewer: Str?) -> Bool {
  a.ids == b.ids and a.crowds == b.crowds and are_told_alike(a, b, viewer)
}

// To its members, a group from the outside is another participant than the group from the inside.
spec fn are_told_alike(part: Party, whole: Party, viewer: Str?) -> Bool {
  every participant in part.participants {
    is_body(part, participant, viewer) == is_body(whole, participant, viewer)
  }
}

// Whether this is a group of the viewer's that doesn't stand for them here.
spec fn is_body(party: Party, participant: Participant, viewer: Str?) -> Bool {
  participant.includes(viewer) and not is_you(party, participant, viewer)
}

pub spec fn holds(whole: Party, part: Party) -> Bool {
  whole.ids.has_all(part.ids) and every role, _ in part.crowds { whole.crowds.has(role) }
}

pub spec fn has_viewer(party: Party, viewer: Str?) -> Bool {
  any participant in party.participants { is_you(party, participant, viewer) }
}

// From the outside, only the viewer themself is "you", and not a group of theirs.
pub spec fn is_you(party: Party, participant: Participant, viewer: Str?) -> Bool {
  if party.outside.has(participant.id) {
    viewer == participant.id
  } else {
    participant.includes(viewer)
  }
}

pub spec fn third_person(party: Party) -> Pronouns {
  if lone(party) is some(only) { only.pronouns } else { plural_they }
}

pub spec fn word_for(pronouns: Pronouns, form: Form) -> Str {
  match form {
    :subject => pronouns.subject
    :object => pronouns.object
    :possessive => pronouns.possessive
    :independent => pronouns.independent
  }
}

spec fn goes_by(pronouns: Pronouns, word: Str) -> Bool {
  any form in Form.all { unicode.equals_no_case(word, word_for(pronouns, form)) }
}
