// Adds to each token what the rest of the markup says about it. Sentence ends and series are
// guesses, which sentences.stet and series.stet make by spelling. Given those, bodies.stet and the
// stages after this one are exact.
import ./bodies
import ./markup { Token }
import ./sentences
import ./series { Place, Series }

pub data Step {
  token: Token,
  // The token's byte offset in the markup.
  offset: Size,
  // How many sentences end in this token. One that ends in `.{<}` ends after the mark.
  sentence_ends: Size,
  place: Place = Place {},
} where sentence_ends == 0 or token is :text(_) | :end_clause

// Returns a step for each token, and the series that their places refer to.
pub fn annotate(located: [(Size, Token)]) -> (List<Step>, List<Series>) {
  tokens = located.map(((_, token)) => token)
  ends = sentences.count_ends(tokens)
  all_series = series.find_all(tokens)
  places = series.places_in(all_series, tokens.count(token => token is :mention(_)))

  var steps = List<Step>(), slot = 0
  for at, (offset, token) in located {
    place = if token is :mention(_) { places[slot] } else { Place {} }
    steps.push(Step { token, offset, sentence_ends: ends[at], place })
    if token is :mention(_) { slot += 1 }
  }

  bodies.settle_clauses(edit steps, all_series)
  (steps, all_series)
}
