// Adds to each token what the unmarked words around it seem to say. This is where the package
// guesses, by spelling, and what's made of the steps afterward is exact.
import ./markup { Token }
import ./sentences
import ./series { Series }

pub data Step {
  token: Token,
  // The token's byte offset in the markup.
  offset: Size,
  // How many sentences end in this token. One that ends in `.{<}` ends after the mark.
  sentence_ends: Size,
  place: Place = :alone,
  // The index of the series whose last mark this is.
  ends_series: Size? = none,
} where sentence_ends == 0 or token is :text(_) | :end_clause

// Where a mark stands in a series. The Size is the series' index.
pub type Place = alone | first_in(Size) | later

pub fn annotate(located: [(Size, Token)], all_series: [Series]) -> List<Step> {
  ends = sentences.count_ends(located.map(((_, token)) => token))
  var steps = List<Step>()
  for at, (offset, token) in located { steps.push(Step { token, offset, sentence_ends: ends[at] }) }

  for index, series in all_series {
    steps[series.first].place = :first_in(index)
    for at in series.first + 1..series.last + 1 { steps[at].place = :later }
    steps[series.last].ends_series = index
  }

  steps
}
