// Works out the count that ends a list, as in "Dana, Sam and 48 others".
import ./party { Party }

// Returns how many of a list's people are counted. A reflexive stands for those in `subject`.
pub fn count_of(party: Party, subject: Frozen<Party>?) -> Int {
  var count = 0
  for role, size in party.crowds {
    if not (subject is some(part) and part.crowds.has(role)) { count += size }
  }

  count
}
