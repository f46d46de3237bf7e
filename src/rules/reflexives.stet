// When an object is a reflexive, or has one in it.
part of rules

pub spec fn is_reflexive(mention: Mention, viewer: Str?) -> Bool {
  mention.form is :object
    and mention.subject is some(subject)
    and are_same(subject, mention.party, viewer)
}

pub spec fn holds_subject(mention: Mention, viewer: Str?) -> Bool {
  mention.form is :object
    and mention.subject is some(subject)
    and holds(mention.party, subject)
    and are_told_alike(subject, mention.party, viewer)
}

// A group only stands for a member who's the viewer, and is the subject alone.
pub spec fn includes_subject(mention: Mention, viewer: Str?) -> Bool {
  holds_subject(mention, viewer)
    or (mention.form is :object
      and mention.subject is some(subject)
      and lone(subject) is some(only)
      and viewer == only.id
      and has_viewer(mention.party, viewer))
}

pub spec fn reflexive_part(mention: Mention, viewer: Str?) -> Frozen<Party>? {
  if includes_subject(mention, viewer) { mention.subject } else { none }
}
