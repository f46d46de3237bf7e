// What a template's structure has to be, as terms for claims. The parser reads forward and keeps a
// stack, while these look back from each step. Nothing here runs.
import ./markup { Role }
import ./steps { Step }
import ./template { Agreement, Piece, Slot, Subject }

// Whether this is what the step at an index has to become.
pub spec fn is_piece_for(piece: Piece, slots: [Slot], steps: [Step], at: Int) -> Bool {
  step = steps.get(at) else return false
  match step.token {
    :text(written) => piece is :text(text) and text == written
    :value(written) => piece is :value(name) and name == written
    :mention(_) => piece is :mention(index)
      and index == mention_count(steps[..at])
      and slots.get(index) is some(slot)
      and is_slot_for(slot, steps, at)
    :verb(written) => piece is :verb(verb, agreement)
      and verb == written
      and is_agreement(agreement, opener(steps[..at], 0))
    :inverted_verb(written) => piece is :verb(verb, agreement)
      and verb == written
      and is_agreement(agreement, next_opener(steps[at + 1..], mention_count(steps[..at])))
    :begin_clause(_) | :end_clause => piece is :nothing
  }
}

// A mention is recent from the last sentence end but one.
pub spec fn is_slot_for(slot: Slot, steps: [Step], at: Int) -> Bool {
  step = steps.get(at) else return false
  step.token is :mention(mark)
    and slot.mark == mark
    and slot.place == step.place
    and slot.recent_from == mentions_before_end(steps[..at], 2)
    and is_subject(slot.subject, opener(steps[..at + 1], 0))
}

// Whether the step at an index is a verb with no subject, or a `{<}` with none to go back to.
pub spec fn is_faulty(steps: [Step], at: Int) -> Bool {
  step = steps.get(at) else return false
  match step.token {
    :verb(_) => is_agreement(none, opener(steps[..at], 0))
    :inverted_verb(_) => next_opener(steps[at + 1..], mention_count(steps[..at])) is none
    :end_clause => opener(steps[..at], 1) is none
    else => false
  }
}

// The step that began a clause, and the slot that prints its subject.
pub spec data Opener { step: Step, slot: Int? }

// Finds the clause that's current after these steps, or at a greater depth, one that's around it.
pub spec fn opener(steps: [Step], depth: Int) -> Opener? {
  step = steps.last() else return none
  before = steps[..steps.size - 1]
  if step.sentence_ends > 0 { return none }
  if step.token is :end_clause { return opener(before, depth + 1) }
  if not begins_clause(step) { return opener(before, depth) }
  if depth > 0 { return opener(before, depth - 1) }

  match step.token {
    :begin_clause(some(role)) => Opener { step, slot: latest_slot(before, role.name) }
    :begin_clause(none) => Opener { step, slot: none }
    else => Opener { step, slot: mention_count(before) }
  }
}

spec fn begins_clause(step: Step) -> Bool {
  step.token is :begin_clause(_)
    or (step.token is :mention(mark) and mark.form is :subject and not step.place.is_later)
}

// Finds the next subject in this sentence, given how many mentions come before these steps.
pub spec fn next_opener(steps: [Step], mentions: Int) -> Opener? {
  step = steps.first() else return none
  if step.sentence_ends > 0 { return none }
  :mention(mark) = step.token else return next_opener(steps[1..], mentions)
  if mark.form is :subject { return Opener { step, slot: mentions } }
  next_opener(steps[1..], mentions + 1)
}

pub spec fn is_subject(subject: Subject?, clause: Opener?) -> Bool {
  step = clause?.step else return subject is none
  match (step.token, step.place.series) {
    (:begin_clause(some(written)), _) => subject is some(:role(role)) and role == written
    (:mention(mark), none) => subject is some(:role(role)) and role == mark.role
    (:mention(_), some(index)) => subject is some(:series(series)) and series == index
    else => subject is none
  }
}

pub spec fn is_agreement(agreement: Agreement?, clause: Opener?) -> Bool {
  some(Opener { step, slot: some(printed) }) = clause else return agreement is none
  if step.token is :mention(_) and step.place.series is not none {
    return agreement is some(:series(first)) and first == printed
  }

  agreement is some(:slot(slot)) and slot == printed
}

// A verb can follow a subject or an object, but never a possessive.
pub spec fn latest_slot(steps: [Step], role: Str) -> Int? {
  step = steps.last() else return none
  before = steps[..steps.size - 1]
  if step.token is :mention(mark) and mark.role.name == role and mark.form is :subject | :object {
    return mention_count(before)
  }

  latest_slot(before, role)
}

// The role of the last mark, of any form, that has this name.
pub spec fn latest_role(steps: [Step], name: Str) -> Role? {
  step = steps.last() else return none
  if step.token is :mention(mark) and mark.role.name == name { return mark.role }
  latest_role(steps[..steps.size - 1], name)
}

// Counts the mentions before the last sentence end, or with a `back` of 2, the one before that.
pub spec fn mentions_before_end(steps: [Step], back: Int) -> Int {
  step = steps.last() else return 0
  if step.sentence_ends >= back { return mention_count(steps) }
  mentions_before_end(steps[..steps.size - 1], back - step.sentence_ends)
}

pub spec fn mention_count(steps: [Step]) -> Int { steps.count(step => step.token is :mention(_)) }
