// Tells the marks of a series as one mark, where they'd otherwise tell someone twice, split the
// subject of their clause so that none of them is reflexive, or put a count before a name.
import ./filled_series { FilledSeries }
import ./listing { Limit }
import ./mention { Mention }
import ./rules
import ./template { Piece }

// What becomes of a slot. The first mark of a merged series has that series' index.
pub type Fate = kept | widened(Size) | dropped

// How one viewer's sentence differs from the author's.
pub type Merger {
  pub readonly fates: List<Fate>,
  // For each slot, the index of the mention that tells it, among those that aren't dropped.
  positions: List<Size>,
}
  claim @positions.size == @fates.size
  claim every slot, position in @positions { position == position_of(slot, @fates) }

pub fn Merger.new(slot_count: Size, series: [FilledSeries], limit: Limit?, viewer: Str?) -> Merger {
  claim result.fates.size == slot_count
  claim every slot, fate in result.fates { is_fate(fate, slot, series, limit, viewer) }

  var fates = List<Fate>.filled(slot_count, :kept)
  for index, joined in series {
    if not joined.is_one_mark_for(limit, viewer) { continue }
    fates[joined.first] = :widened(index)
    for slot in joined.first + 1..joined.first + joined.marks.size { fates[slot] = :dropped }
  }

  var positions = List<Size>(), told = 0
  for fate in fates {
    if fate is not :dropped { told += 1 }
    positions.push(told - 1)
  }

  Merger { fates, positions }
}

pub fn Merger.mentions(self, written: [Mention], series: [FilledSeries]) -> List<Mention> {
  claim are_mentions_after(result, @fates, written, series)

  var mentions = List<Mention>()
  for slot, fate in @fates {
    mention = match fate {
      :kept => written[slot]
      :widened(index) => series[index].whole
      :dropped => continue
    }

    mentions.push(mention.with_recent_from(@positions[mention.recent_from]))
  }

  mentions
}

pub fn Merger.pieces(self, written: [Piece], series: [FilledSeries]) -> List<Piece> {
  claim result.size == written.size
  claim every at, piece in result { is_piece_after(piece, at, @fates, written, series) }

  List.filled_by(written.size, at => match written[at] {
    // What comes just before a later mark is the comma or the "and" that joins it.
    :text(_) if written.get(at + 1) is some(:mention(slot)) and @fates[slot] is :dropped => :nothing
    :mention(slot) => if @fates[slot] is :dropped { :nothing } else { :mention(@positions[slot]) }
    :verb(verb, :slot(slot)) => :verb(verb, :slot(@positions[slot]))
    :verb(verb, :series(slot)) => {
      is_one_mark = @fates[slot] is :widened(index) and not series[index].has_others
      :verb(verb, if is_one_mark { :slot(@positions[slot]) } else { :series(@positions[slot]) })
    }
    else => written[at]
  })
}

spec fn is_fate(
  fate: Fate,
  slot: Int,
  series: [FilledSeries],
  limit: Limit?,
  viewer: Str?,
) -> Bool {
  match fate {
    :kept => not any joined in series { merges(joined, slot, limit, viewer) }
    :widened(index) => series.get(index) is some(joined)
      and merges(joined, slot, limit, viewer)
      and slot == joined.first
    :dropped => any joined in series {
      merges(joined, slot, limit, viewer) and slot != joined.first
    }
  }
}

spec fn merges(joined: FilledSeries, slot: Int, limit: Limit?, viewer: Str?) -> Bool {
  joined.first <= slot < joined.first + joined.marks.size
    and rules.are_one_mark(joined, limit, viewer)
}

spec fn told_count(fates: [Fate]) -> Int { fates.count(fate => fate is not :dropped) }

spec fn position_of(slot: Int, fates: [Fate]) -> Int {
  if 0 <= slot < fates.size { told_count(fates[..slot + 1]) - 1 } else { -1 }
}

// Each slot that isn't dropped has one mention, in order.
pub spec fn are_mentions_after(
  mentions: [Mention],
  fates: [Fate],
  written: [Mention],
  series: [FilledSeries],
) -> Bool {
  mentions.size == told_count(fates) and every slot, fate in fates {
    match fate {
      :kept => is_moved(mentions.get(position_of(slot, fates)), written.get(slot), fates)
      :widened(index) =>
        is_moved(mentions.get(position_of(slot, fates)), series.get(index)?.whole, fates)
      :dropped => true
    }
  }
}

// Whether a mention is its source, with just its index renumbered.
spec fn is_moved(mention: Mention?, source: Mention?, fates: [Fate]) -> Bool {
  mention is some(moved)
    and source is some(original)
    and moved.recent_from == position_of(original.recent_from, fates)
    and moved.form == original.form
    and moved.is_capital == original.is_capital
    and identical(moved.party, original.party)
    and identical(moved.subject, original.subject)
    and moved.place == original.place
}

// Only a dropped mark and the text just before it are lost, and a verb follows its subject's words.
pub spec fn is_piece_after(
  piece: Piece,
  at: Int,
  fates: [Fate],
  written: [Piece],
  series: [FilledSeries],
) -> Bool {
  original = written.get(at) else return false
  printed = if original is :text(_) { written.get(at + 1) } else { original }
  if printed is some(:mention(slot)) and fates.get(slot) == :dropped { return piece is :nothing }

  match (original, piece) {
    (:mention(from), :mention(to)) => to == position_of(from, fates)
    (:verb(verb, :slot(from)), :verb(same, :slot(to))) =>
      same == verb and to == position_of(from, fates)
    (:verb(verb, :series(from)), :verb(same, agreement)) => same == verb
      and if fates.get(from) is some(:widened(index)) and series.get(index)?.has_others == false {
        agreement is :slot(to) and to == position_of(from, fates)
      } else {
        agreement is :series(_)
      }
    (:mention(_) | :verb(_, _), _) => false
    else => piece == original
  }
}
