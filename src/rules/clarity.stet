// When a pronoun is clear.
part of rules

// Whether the viewer could tell who a pronoun meant.
pub spec fn is_clear(mention: Mention, recent: [Telling], viewer: Str?) -> Bool {
  meant = mention.party
  if lone(meant) is some(only) and viewer == only.id { return true }

  // "She adds them" reads as if she added other people.
  if includes_subject(mention, viewer) { return false }
  is_known(mention, recent, viewer)
    and every earlier in recent { not is_confusing(earlier, mention, viewer) }
}

// Each of them has to have been mentioned, and a list has to have been mentioned as a whole. A
// count is enough for its own list, but not for those whom a reflexive in that list stood for.
pub spec fn is_known(mention: Mention, recent: [Telling], viewer: Str?) -> Bool {
  meant = mention.party
  if lone(meant) is not none { return are_introduced(meant, recent, viewer) }
  (are_introduced(meant, recent, viewer) and any earlier in recent {
    are_same(taken_for(earlier, mention), meant, viewer) or ends_list(earlier, meant, viewer)
  })
    or any earlier in recent {
      earlier.has_count
        and are_same(earlier.mention.party, meant, viewer)
        and if earlier.holds_subject and earlier.mention.subject is some(subject) {
          are_introduced(subject, recent, viewer)
        }
    }
}

spec fn are_introduced(party: Party, recent: [Telling], viewer: Str?) -> Bool {
  party.crowds.size == 0 and every participant in party.participants {
    any earlier in recent {
      introduces(earlier, participant.id)
        and is_body(earlier.mention.party, participant, viewer)
          == is_body(party, participant, viewer)
    }
  }
}

// Whether an earlier mention has someone else that this one's pronoun could be taken for.
pub spec fn is_confusing(earlier: Telling, mention: Mention, viewer: Str?) -> Bool {
  meant = mention.party
  if has_viewer(meant, viewer) { return is_another_you(earlier, mention, viewer) }
  shares(earlier, word_for(third_person(meant), mention.form), mention, viewer)
}

// Whether "you" could also mean an earlier mention, or the series that it ends.
pub spec fn is_another_you(earlier: Telling, mention: Mention, viewer: Str?) -> Bool {
  meant = mention.party
  other = taken_for(earlier, mention)
  (has_viewer(other, viewer) and not are_same(other, meant, viewer))
    or (earlier.mention.place.is_last
      and earlier.series is some(series)
      and has_viewer(series.whole.party, viewer)
      and (series.has_others or not are_same(series.whole.party, meant, viewer)))
}

// Whether a word that's meant for one mention is also a pronoun of anyone else in an earlier
// mention, or of the series that it ends. Those who are "you" to this viewer don't count.
spec fn shares(earlier: Telling, word: Str, mention: Mention, viewer: Str?) -> Bool {
  party_shares(earlier, word, mention, viewer) or series_shares(earlier, word, mention, viewer)
}

pub spec fn series_shares(earlier: Telling, word: Str, mention: Mention, viewer: Str?) -> Bool {
  earlier.mention.place.is_last
    and earlier.series is some(series)
    and (series.has_others or not are_same(series.whole.party, mention.party, viewer))
    and not has_viewer(series.whole.party, viewer)
    and goes_by(plural_they, word)
}

pub spec fn party_shares(earlier: Telling, word: Str, mention: Mention, viewer: Str?) -> Bool {
  meant = mention.party
  told = earlier.mention.party
  other = taken_for(earlier, mention)
  (not are_same(other, meant, viewer)
      and not has_viewer(other, viewer)
      and goes_by(third_person(other), word))
    or (earlier.has_count and not are_same(told, meant, viewer) and goes_by(plural_they, word))
    or any participant in told.participants {
      goes_by(participant.pronouns, word)
        and not hides(earlier, participant.id)
        and not is_you(told, participant, viewer)
        and not (lone(meant) is some(only) and only.id == participant.id)
    }
}
