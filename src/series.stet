// Finds the marks that an author has joined with "and", as in `{a:They}, {b:they} and {c:they}`.
import unicode
import ./grammar { Form }
import ./markup { Role, Token }
import ./sentences { ends_in_abbreviation }

pub data Series {
  roles: List<Role>,
  // Whether it goes on in unmarked words, as "Dana and the admins" and "Dana and her team" do.
  has_others: Bool,
  // The indexes of the tokens that are its first and last marks. "Her" is the last mark of "Dana
  // and her team", though its role isn't one of the series.
  first: Size,
  last: Size,
}

// Where a mark stands among the series, which are given by their indexes. It's worked out once,
// and the mark's Step, Slot and Mention all have the same one.
pub data Place {
  // The series that it's part of. The next three are false if there's none.
  series: Size? = none,
  // Whether another mark of that series comes before it.
  is_later: Bool = false,
  // Whether that series is over once it has been told.
  is_last: Bool = false,
  // Whether it's the "her" of "Dana and her team", whose people aren't among the series'.
  is_owner: Bool = false,
  // For a possessive, the series whose joined marks and "and" it comes after. It's part of that one
  // in "Dana, Sam and their team", but not in "Dana and Sam, and theirs is first".
  follows: Size? = none,
}

// The series that has this mark's people.
pub fn Place.joined_in(self) -> Size? {
  if @is_owner { none } else { @series }
}

// The index of the token that's the mark of its last role.
pub fn Series.last_joined(self) -> Size { @first + 2 * (@roles.size - 1) }

// Finds the possessive that follows two or more marks and an "and", whether or not it ends the
// series.
pub fn Series.find_possessive(self, tokens: [Token]) -> Size? {
  at = @last_joined() + 2
  some(:mention(mark)) = tokens.get(at) else return none
  :text(text) = tokens[at - 1] else return none
  link = try read_link(text)
  is_possessive = mark.form is :possessive | :independent
  if @roles.size > 1 and link.has_and and not link.has_more and is_possessive { at } else { none }
}

// Returns them in order. No mark is in two.
pub fn find_all(tokens: [Token]) -> List<Series> {
  var all = List<Series>(), unread_from: Size = 0
  for at, token in tokens {
    :mention(mark) = token else continue
    if at < unread_from { continue }

    (found, last_read) = read_from(tokens, at, mark.form)
    if found is some(series) { all.push(series) }
    unread_from = last_read + 1
  }

  all
}

// Follows the commas and "and"s from one mark. Returns the series, if there's an "and" to make it
// one, and the index of the last mark that was reached.
fn read_from(tokens: [Token], first: Size, form: Form) -> (Series?, Size) {
  var last = first, last_joined = first
  for at in first + 1..tokens.size by 2 {
    :text(text) = tokens[at] else break
    link = read_link(text) else break

    // Unless it ends a list, a comma joins two clauses: "So did Dana, and Sam knows".
    if link.has_comma and link.has_and and form is :subject and last == last_joined { break }

    next = if link.has_more { none } else { tokens.get(at + 1) }
    if next is some(:mention(mark)) and mark.form == form {
      last = at + 1
      if link.has_and { last_joined = last }
      continue
    }

    if not link.has_and { break }
    if next is some(:verb(_) | :inverted_verb(_) | :begin_clause(_) | :end_clause) { break }

    // Other words only add to a subject, or to objects whose commas still need an "and", since
    // "Dana met Sam and the admins left" is two clauses.
    is_owned = next is some(:mention(mark)) and mark.form is :possessive
    has_words = link.has_more or next is some(:value(_))
    ends_objects = form is :object and last > last_joined and has_words
    if not (is_owned or form is :subject or ends_objects) { break }

    end = if is_owned { at + 1 } else { last }
    return (Series { roles: roles_in(tokens[first..at]), has_others: true, first, last: end }, end)
  }

  is_between_pairs = last_joined == first + 2 and are_two_pairs(tokens, first - 2)
  if last_joined == first or is_between_pairs { return (none, last) }
  roles = roles_in(tokens[first..last_joined + 1])
  (Series { roles, has_others: false, first, last: last_joined }, last)
}

// Whether two pairs with the same word begin at this token, as in `A to B and C to D`.
fn are_two_pairs(tokens: [Token], at: Int) -> Bool {
  pairing_word(tokens, at) is some(first)
    and pairing_word(tokens, at + 4) is some(second)
    and unicode.equals_no_case(first, second)
}

// Returns the word between an object at this token and the next, if it has only spaces around it.
fn pairing_word(tokens: [Token], at: Int) -> Str? {
  if not is_object(tokens, at) or not is_object(tokens, at + 2) { return none }
  :text(text) = tokens[at + 1] else return none
  [word] = unicode.words(text) else return none

  // The full stop of "vs." is part of the word.
  bare = if word.strip_suffix(".") is some(stem) and ends_in_abbreviation(stem) {
    stem
  } else {
    word
  }

  if unicode.trim_where(bare, unicode.is_punctuation_or_symbol) == bare { word } else { none }
}

fn is_object(tokens: [Token], at: Int) -> Bool {
  tokens.get(at) is some(:mention(mark)) and mark.form is :object
}

fn roles_in(tokens: [Token]) -> List<Role> {
  tokens.filter_map(token => if token is :mention(mark) { mark.role } else { none })
}

// A comma, an "and" or both, at the start of some text, and whether more words follow.
type Link { has_comma: Bool, has_and: Bool, has_more: Bool }

fn read_link(text: Str) -> Link? {
  trimmed = unicode.trim(text)
  has_comma = trimmed.starts_with(",")
  words = unicode.words(trimmed.trim_prefix(","))
  [word, ..] = words else {
    return if has_comma { Link { has_comma, has_and: false, has_more: false } } else { none }
  }

  if not (word.equals_no_case_ascii("and") or word == "&") { return none }
  Link { has_comma, has_and: true, has_more: words.size > 1 }
}
