// Guesses which marks an author has joined with "and", as in `{a:They}, {b:they} and {c:they}`.
// It first finds a run, which is marks of one form with a link between each and the next. A series
// is all of a run, or its start.
import unicode
import ./links { Mark }
import ./markup { Role, Token }

// A series as it's written. FilledSeries is the same with an event's people in it.
pub data Series {
  // The slot of its first mark. Each of its other roles is in the next slot.
  first: Size,
  roles: List<Role>,
  ending: Ending,
  // Whether it has two or more roles, and then an "and" and a possessive.
  is_followed: Bool,
}

// "Dana and Sam", "Dana and the admins", or "Dana and her team".
pub type Ending = last_role | words | owner

// Whether it goes on in unmarked words, so that it has more people than its roles do.
pub fn Series.has_others(self) -> Bool { @ending is not :last_role }

// Where a mark stands among the series, which are given by their indexes. It's worked out once,
// and the mark's Step, Slot and Mention all have the same one.
pub data Place {
  // The series that it's part of. The next three are false if there's none.
  series: Size? = none,
  // Whether another mark of that series comes before it.
  is_later: Bool = false,
  // Whether that series is over once it has been told.
  is_last: Bool = false,
  // Whether it's the "her" of "Dana and her team", whose people aren't among the series'.
  is_owner: Bool = false,
  // For a possessive, the series whose joined marks and "and" it comes after. It's part of that one
  // in "Dana, Sam and their team", but not in "Dana and Sam, and theirs is first".
  follows: Size? = none,
}

// The series that has this mark's people.
pub fn Place.joined_in(self) -> Size? {
  if @is_owner { none } else { @series }
}

// Returns the place of each slot.
pub fn places_in(all: [Series], slot_count: Size) -> List<Place> {
  var places = List.filled(slot_count, Place {})
  for index, series in all {
    after_roles = series.first + series.roles.size
    last = if series.ending is :owner { after_roles } else { after_roles - 1 }
    for slot in series.first..=last {
      edit place = places[slot]
      place.series = index
      place.is_later = slot > series.first
      place.is_last = slot == last
      place.is_owner = slot == after_roles
    }

    if series.is_followed { places[after_roles].follows = index }
  }

  places
}

// Returns them in order. No mark is part of two.
pub fn find_all(tokens: [Token]) -> List<Series> {
  marks = links.marks_in(tokens)
  var all = List<Series>(), first: Size = 0
  while first < marks.size {
    decreases marks.size - first

    run = run_from(marks[first..])
    ending = ending_of(run)
    joined = if ending is :last_role { up_to_last_and(run) } else { run }
    are_pairs = joined.size == 2 and is_between_pairs(marks, first)
    if ending is not :last_role or (joined.size > 1 and not are_pairs) {
      roles = joined.map(mark => copy mark.role)
      all.push(Series { first, roles, ending, is_followed: is_followed(joined) })
    }

    first += run.size + if ending is :owner { 1 } else { 0 }
  }

  all
}

// Follows the links from the first of these marks.
fn run_from(marks: [Mark]) -> [Mark] {
  for at, mark in marks {
    run = marks[..at + 1]
    if mark.link?.leads_to != :mark(mark.form) or ends_its_clause(run) { return run }
  }

  marks
}

// Unless it ends a list, ", and" after a subject joins two clauses: "So did Dana, and Sam knows".
fn ends_its_clause(run: [Mark]) -> Bool {
  last = run[run.size - 1]
  last.form is :subject and last.has_and() and last.link?.has_comma == true and not needs_and(run)
}

// Whether just a comma comes before its last mark, so that the list isn't finished.
fn needs_and(run: [Mark]) -> Bool { run is [.., before, _] and not before.has_and() }

// Unmarked words only add to a subject, or to objects that still need an "and", since "Dana met Sam
// and the admins left" is two clauses.
fn ending_of(run: [Mark]) -> Ending {
  last = run[run.size - 1]
  link = last.link else return :last_role
  if not link.has_and or ends_its_clause(run) { return :last_role }

  match (last.form, link.leads_to) {
    (_, :clause) => :last_role
    (_, :mark(:possessive)) => :owner
    (:subject, _) => :words
    (:object, :words) if needs_and(run) => :words
    else => :last_role
  }
}

// Leaves out the marks at the end that only commas lead to, like the c of "a and b, c said".
fn up_to_last_and(run: [Mark]) -> [Mark] {
  var joined = run
  while needs_and(joined) { joined = joined[..joined.size - 1] }
  joined
}

// Whether the mark at this index is the B of `A to B and C to D`.
fn is_between_pairs(marks: [Mark], at: Size) -> Bool {
  if at == 0 { return false }
  [a, b, c, d, ..] = marks[at - 1..] else return false
  [a.form, b.form, c.form, d.form].all(form => form is :object)
    and a.pairing_word() is some(first)
    and c.pairing_word() is some(second)
    and unicode.equals_no_case(first, second)
}

fn is_followed(joined: [Mark]) -> Bool {
  joined is [_, .., last]
    and last.has_and()
    and last.link?.leads_to is some(:mark(:possessive | :independent))
}
