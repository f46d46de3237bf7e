// Adds to each token what the unmarked words around it seem to say. This is where the package
// guesses, by spelling, and what's made of the steps afterward is exact.
import ./markup { Token }
import ./sentences
import ./series { Place, Series }
import ./structure

pub data Step {
  token: Token,
  // The token's byte offset in the markup.
  offset: Size,
  // How many sentences end in this token. One that ends in `.{<}` ends after the mark.
  sentence_ends: Size,
  place: Place = Place {},
  // Whether it's a `{>role}` whose subject is told as a body.
  is_body: Bool = false,
  // If so, the roles of the plain marks that its `@` is joined to.
  gives_way_to: List<Text> = [],
} where sentence_ends == 0 or token is :text(_) | :end_clause

pub fn annotate(located: [(Size, Token)], all_series: [Series]) -> List<Step> {
  tokens = located.map(((_, token)) => token)
  ends = sentences.count_ends(tokens)
  bodies = body_clauses(tokens)
  places = series.places_in(all_series, tokens.count(token => token is :mention(_)))
  var steps = List<Step>(), slot = 0
  for at, (offset, token) in located {
    place = if token is :mention(_) { places[slot] } else { Place {} }
    steps.push(Step { token, offset, sentence_ends: ends[at], place, is_body: bodies[at] })
    if token is :mention(_) { slot += 1 }
  }

  add_joined_roles(edit steps, all_series)
  steps
}

// An `@` may give way in any series that has a mark which its `{>role}` goes by. That's its role's
// latest mark, or before there's been one, all of them.
fn add_joined_roles(edit steps: [Step], all_series: [Series]) {
  if not steps.any(step => step.is_body) { return }

  var series_by_role = Map<Text, List<Size>>()
  for step in steps {
    if step.token is :mention(mark) and mark.role.is_body {
      edit indexes = series_by_role.get_or_insert(mark.role.name, [])
      if step.place.joined_in() is some(index) and indexes.last() != index { indexes.push(index) }
    }
  }

  // Each answer is kept until its role's next mark, since there may be very many series.
  var found = Map<Text, List<Text>>()
  for edit step in steps {
    if step.token is :mention(mark) and edit series_by_role.get(mark.role.name) is some(indexes) {
      _ = found.swap_remove(mark.role.name)
      indexes.clear()
      if step.place.joined_in() is some(index) { indexes.push(index) }
    }

    if step.token is :begin_clause(some(role)) and step.is_body {
      indexes = series_by_role.get(role) else panic("the role has an @ mark")
      step.gives_way_to = found.get_or_insert_by(role, () => plain_roles_in(indexes, all_series))
    }
  }
}

fn plain_roles_in(indexes: [Size], all_series: [Series]) -> List<Text> {
  var names = Set<Text>()
  for index in indexes {
    for role in all_series[index].roles {
      if not role.is_body { names.add(role.name) }
    }
  }

  names.keys()
}

// Says of each token whether it's a `{>role}` that goes as an `@` mark does. It goes by its role's
// latest mark, or before there's been one, by whether all of the role's marks have an `@`.
fn body_clauses(tokens: [Token]) -> List<Bool> {
  claim result.size == tokens.size
  claim every at, token in tokens {
    if token is :begin_clause(some(role))
        and structure.latest_role(tokens[..at], role) is some(latest) {
      result[at] == latest.is_body
    }
  }

  var by_role = Map<Str, Bool>()
  for token in tokens {
    :mention(mark) = token else continue
    by_role[mark.role.name] = mark.role.is_body and by_role.get(mark.role.name) != false
  }

  var bodies = List<Bool>()
  for at, token in tokens {
    invariant every name: Text {
      if structure.latest_role(tokens[..at], name) is some(latest) {
        by_role.get(name) == latest.is_body
      }
    }

    if token is :mention(mark) { by_role[mark.role.name] = mark.role.is_body }
    bodies.push(token is :begin_clause(some(role)) and by_role.get(role) == true)
  }

  bodies
}
