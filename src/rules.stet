// The rules of telling an event, as terms for claims. Nothing here runs, and it's kept apart from
// the code that it judges, so that one slip can't change both.
import unicode
import ./filled_series { FilledSeries }
import ./grammar { Form, Number, capitalize }
import ./listing { Limit }
import ./mention { Mention }
import ./participant { Participant }
import ./party { Party }
import ./pronouns { Pronouns, plural_they }
import ./telling { Telling }
import ./wording { Phrase }

part rules/parties     // Who is "you", and which parties are the same.
part rules/wording     // The words for a mention, and their number.
part rules/reflexives  // When an object shows its subject.
part rules/counts      // Whom a list shows, and whom it counts.
part rules/series      // When joined marks are told as one.
part rules/clarity     // When a pronoun is clear.
part rules/mentioned   // Who has been mentioned.
