// Decides whether a mention is a name, a pronoun or a reflexive.
import ./counting { Count, Limit }
import ./grammar { Form }
import ./party { Party }
import ./pronouns { plural_they }
import ./rules
import ./telling { Telling }
import ./template { Slot }

// A template's slot, with its roles filled.
pub type Mention {
  pub readonly party: Frozen<Party>,
  pub readonly form: Form,
  pub readonly is_capital: Bool,
  // The subject of this clause, if it's made up of participants.
  pub readonly subject: Frozen<Party>?,
  // The series that this mention ends. From here on, its people have been mentioned together.
  pub readonly joined: Joined?,
  // The index of the series that it's one of the marks of.
  pub readonly in_series: Size?,
  // The joined marks that it follows, if it's a possessive after their "and".
  pub readonly follows: Followed?,
  // The index of the earliest mention that's still recent.
  pub readonly recent_from: Size,
  // Whether it's an object that has all of its subject's people, whichever way they're told. This
  // is worked out once, since it takes as long as the subject is large.
  has_subject_in: Bool,
}
  claim @has_subject_in
    == (@form is :object and @subject is some(subject) and rules.holds(@party, subject))

// A template's series, with its roles filled.
pub data Joined { party: Frozen<Party>, has_others: Bool }

// A series' index, and the people of all its marks.
pub data Followed { series: Size, party: Frozen<Party> }

pub type Choice = name | pronoun | reflexive

pub fn Mention.new(
  slot: Slot,
  take party: Frozen<Party>,
  take subject: Frozen<Party>?,
  take joined: Joined?,
  take follows: Followed?,
) -> Mention {
  form = slot.mark.form
  has_subject_in = is_object_holding(form, party, subject)
  Mention {
    party,
    form,
    is_capital: slot.mark.is_capital,
    subject,
    joined,
    in_series: slot.in_series,
    follows,
    recent_from: slot.recent_from,
    has_subject_in,
  }
}

// Returns this mention as it would be if its role held another party.
pub fn Mention.widened(self, take party: Frozen<Party>, take joined: Joined?) -> Mention {
  has_subject_in = is_object_holding(@form, party, @subject)
  Mention { ..self, party, joined, has_subject_in }
}

pub fn Mention.with_recent_from(self, recent_from: Size) -> Mention {
  Mention { ..self, recent_from }
}

fn is_object_holding(form: Form, party: Party, subject: Frozen<Party>?) -> Bool {
  form is :object and subject is some(part) and party.holds(part)
}

pub fn Mention.holds_subject(self, viewer: Str?) -> Bool {
  claim result == rules.holds_subject(self, viewer)

  @has_subject_in and @subject is some(subject) and subject.is_told_as_in(@party, viewer)
}

pub fn Mention.choose(self, recent: [Telling], viewer: Str?) -> Choice {
  // An object is reflexive when it's the subject of its clause, and only then.
  claim (result is :reflexive) == rules.is_reflexive(self, viewer)

  // A pronoun never hides the subject inside an object.
  claim if rules.includes_subject(self, viewer) { result is not :pronoun } by {
    if @subject is some(subject) { prove subject.ids.has(subject.participants[0].id) }
  }

  // The viewer is never named.
  claim if rules.lone(@party) is some(only) and viewer == only.id { result is not :name }

  // Any other mention is a pronoun if that would be clear, and only then.
  claim if result is not :reflexive { (result is :pronoun) == rules.is_clear(self, recent, viewer) }

  // Whatever the rule says, "she" is never used with another "she" close by.
  claim if result is :pronoun
      and rules.lone(@party) is some(meant)
      and not @party.includes(viewer) {
    every earlier in recent {
      every other in earlier.mention.party.participants {
        other.id == meant.id
          or rules.hides(earlier, other.id)
          or rules.is_you(earlier.mention.party, other, viewer)
          or other.pronouns.word(@form) != meant.pronouns.word(@form)
      }
    }
  }

  // Whatever the rule says, nobody else is "they" with a count close by.
  claim if result is :pronoun
      and rules.word_for(@party.pronouns_for(viewer), @form) == @form.keyword {
    every earlier in recent {
      if earlier.has_count { rules.are_same(earlier.mention.party, @party, viewer) }
    }
  }

  // Whatever the rule says, after joined marks that go by "they", "their" means just them.
  claim if result is :pronoun
      and rules.word_for(@party.pronouns_for(viewer), @form) == @form.keyword
      and @follows is some(marks)
      and rules.lone(marks.party) is none
      and not rules.has_viewer(marks.party, viewer)
      and any earlier in recent { earlier.mention.in_series == marks.series } {
    rules.are_same(marks.party, @party, viewer)
  }

  // Whatever the rules say, one kind of mark for my group earns the other no reflexive or pronoun.
  claim if result is :reflexive and @subject is some(subject) {
    every group in subject.participants {
      if group.has_member(viewer) { subject.bodies.has(group.id) == @party.bodies.has(group.id) }
    }
  }

  claim if result is :pronoun and rules.lone(@party) is some(group) and group.has_member(viewer) {
    any earlier in recent {
      earlier.mention.party.ids.has(group.id)
        and earlier.mention.party.bodies.has(group.id) == @party.bodies.has(group.id)
    }
  }

  if @form is :object and @subject is some(subject) and subject.is_same(@party, viewer) {
    return :reflexive
  }

  if @party.is_only(viewer) { return :pronoun }
  if @reflexive_part(viewer) is not none { return :name }
  is_clear =
    @has_antecedent(recent, viewer) and not recent.any(earlier => @has_rival_in(earlier, viewer))
  if is_clear { :pronoun } else { :name }
}

fn Mention.has_antecedent(self, recent: [Telling], viewer: Str?) -> Bool {
  claim result == rules.is_known(self, recent, viewer)

  if not @party.is_list() { return are_identified(@party, recent, viewer) }
  was_listed = recent.any(earlier => {
    @takes_for(earlier.mention).is_same(@party, viewer) or earlier.mention.ends_list(@party, viewer)
  })

  if was_listed and are_identified(@party, recent, viewer) { return true }

  // A list with a count needs no more names, apart from those that its reflexive stood for.
  recent.any(earlier => {
    earlier.is_count_of(@party, viewer)
      and not (earlier.holds_subject
        and earlier.mention.subject is some(part)
        and not are_identified(part, recent, viewer))
  })
}

fn are_identified(party: Party, recent: [Telling], viewer: Str?) -> Bool {
  party.crowds.is_empty() and party.participants.all(participant => {
    is_body = party.has_as_body(participant, viewer)
    recent.any(earlier => {
      earlier.identifies(participant.id)
        and earlier.mention.party.has_as_body(participant, viewer) == is_body
    })
  })
}

pub fn Mention.lists(self, party: Party, viewer: Str?) -> Bool {
  @party.is_same(party, viewer) or @ends_list(party, viewer)
}

fn Mention.ends_list(self, party: Party, viewer: Str?) -> Bool {
  @joined is some(joined) and not joined.has_others and joined.party.is_same(party, viewer)
}

// A possessive that follows joined marks takes each of them for the list of all their people.
fn Mention.takes_for(self, earlier: Mention) -> read Party {
  if @follows is some(marks) and earlier.in_series == marks.series { return marks.party }
  earlier.party
}

fn Mention.has_rival_in(self, earlier: Telling, viewer: Str?) -> Bool {
  claim result == rules.is_confusing(earlier, self, viewer)

  if @is_rival(earlier, viewer) { return true }

  // A series is "they", or else "you". Those who are in it have mentions of their own.
  joined = earlier.mention.joined else return false
  is_same_word = if @party.includes(viewer) {
    joined.party.includes(viewer)
  } else {
    plural_they.has(@party.pronouns_for(viewer).word(@form)) and not joined.party.includes(viewer)
  }

  is_same_word and (joined.has_others or not joined.party.is_same(@party, viewer))
}

// Whether this mention's pronoun could be taken for an earlier one's party, for someone whom it
// mentions, or for its count.
fn Mention.is_rival(self, earlier: Telling, viewer: Str?) -> Bool {
  claim if not @party.includes(viewer) {
    result == rules.party_shares(
      earlier,
      rules.word_for(rules.third_person(@party), @form),
      self,
      viewer,
    )
  }

  other = @takes_for(earlier.mention)
  if @party.includes(viewer) {
    return other.includes(viewer) and not other.is_same(@party, viewer)
  }

  word = @party.pronouns_for(viewer).word(@form)
  is_third_party = not other.is_same(@party, viewer) and not other.includes(viewer)
  if is_third_party and other.pronouns_for(viewer).has(word) { return true }

  own = earlier.mention.party
  if earlier.has_count and not own.is_same(@party, viewer) and plural_they.has(word) { return true }
  own.participants.any(participant => {
    not earlier.hides(participant.id)
      and not @party.is_only(participant.id)
      and not own.stands_for(participant, viewer)
      and participant.pronouns.has(word)
  })
}

// Returns the subject if it's all or part of this object, as in "Dana added herself and Sam".
pub inline fn Mention.reflexive_part(self, viewer: Str?) -> Frozen<Party>? {
  claim identical(result, if rules.includes_subject(self, viewer) { @subject } else { none })

  subject = try @subject
  is_own_group = @form is :object and subject.is_only(viewer) and @party.includes(viewer)
  if @holds_subject(viewer) or is_own_group { subject } else { none }
}

// Returns the count that this mention would have if it were spelled out.
pub fn Mention.count(self, limit: Limit?, viewer: Str?) -> Count {
  Count(@party, @reflexive_part(viewer), limit, viewer)
}
