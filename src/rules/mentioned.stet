// Whom a mention brings to the viewer's mind, and why no pronoun comes before its name.
part of rules

// A mention introduces all of its people, apart from any that it hides or a reflexive stands for.
pub spec fn introduces(told: Telling, id: Str) -> Bool {
  told.mention.party.ids.has(id)
    and not hides(told, id)
    and not (told.holds_subject and told.mention.subject is some(subject) and subject.ids.has(id))
}

pub spec fn hides(told: Telling, id: Str) -> Bool {
  told.mention.party.ids.has(id) and told.mentioned is some(ids) and not ids.has(id)
}

// Whether a telling mentions just those that it should, and knows whether it has a count. With
// a limit or unlisted people, this leaves out which of a list's people a reflexive mentions.
pub spec fn is_remembered(told: Telling, recent: [Telling], limit: Limit?, viewer: Str?) -> Bool {
  mention = told.mention
  if told.holds_subject != holds_subject(mention, viewer) { return false }
  if not is_reflexive(mention, viewer) and is_clear(mention, recent, viewer) {
    return told.has_count == (any earlier in recent {
      earlier.has_count and are_same(earlier.mention.party, mention.party, viewer)
    })
      and every id: Text {
        introduces(told, id)
          == (mention.party.ids.has(id)
            and (not told.has_count or was_named_in(mention.party, id, recent, viewer)))
      }
  }

  told.has_count == (count_size(mention.party, reflexive_part(mention, viewer), limit, viewer) > 0)
    and every id: Text {
      introduces(told, id)
        == shows(mention.party, id, reflexive_part(mention, viewer), limit, viewer)
    }
    and if limit is none and mention.party.crowds.size == 0 { told.mentioned is none }
}

pub spec fn was_named_in(list: Party, id: Str, recent: [Telling], viewer: Str?) -> Bool {
  (any earlier in recent { tells_list(earlier, list, viewer) and not hides(earlier, id) })
    and any earlier in recent { introduces(earlier, id) }
}

// Whether this mention or an earlier one spells out the participant who has this id, and doesn't
// just count them.
pub spec fn is_named_by(
  tellings: [Telling],
  slot: Int,
  id: Str,
  limit: Limit?,
  viewer: Str?,
) -> Bool {
  any at, told in tellings {
    at <= slot
      and told.mention.recent_from <= at
      and shows(told.mention.party, id, reflexive_part(told.mention, viewer), limit, viewer)
      and not is_reflexive(told.mention, viewer)
      and not is_clear(told.mention, tellings[told.mention.recent_from..at], viewer)
  }
}

// A pronoun follows an earlier mention, so a chain of them has to begin with a name.
pub proof fn name_comes_first(
  tellings: [Telling],
  slot: Int,
  id: Str,
  limit: Limit?,
  viewer: Str?,
) {
  require every at, told in tellings {
    told.mention.recent_from <= at
      and is_remembered(told, tellings[told.mention.recent_from..at], limit, viewer)
  }

  require 0 <= slot < tellings.size and introduces(tellings[slot], id) and viewer != id
  claim is_named_by(tellings, slot, id, limit, viewer)
  decreases slot

  from = tellings[slot].mention.recent_from
  recent = tellings[from..slot]
  if recent.find_where(earlier => introduces(earlier, id)) is some(at) {
    name_comes_first(tellings, from + at, id, limit, viewer)
  }
}
