// Pronouns come from what users type, so a reader has to get the same sentence however they did.
import retell { Participant, Pronouns }
import unicode
import ./people { tell }

table Usual | words: Str {
  she       | "she her her hers herself"
  they      | "they them their theirs themself"
  ash       | "æ ær ær ærs ærself"
  thorn     | "þey þem þeir þeirs þemself"
  you       | "you you your yours yourself"
}

table Padding | text: Str {
  nothing     | ""
  space       | " "
  line_break  | "\r\n"
  no_break    | "\u{a0}"
}

type Typing { before: Padding, after: Padding, is_upper: Bool }

fn Typing.of(self, word: Str) -> Text {
  @before.text + (if @is_upper { unicode.upper(word) } else { word }) + @after.text
}

const plainly = Typing { before: :nothing, after: :nothing, is_upper: false }

fn person(name: Str, usual: Usual, typing: Typing) -> Participant {
  words = usual.words.words().map(word => typing.of(word))
  Participant(name, name, Pronouns(words[0], words[1], words[2], words[3], words[4]))
}

// Returns the sentence in small letters, or why it's refused.
fn reading(a: Participant, b: Participant) -> Text {
  source = `{a:They} [say] {a:they} [blame] {a:them}, {b:them} and {b:their} plan for {a:theirs}.`
    + ` {b:They} [thank] {a:them}.`

  unicode.lower(tell(source, none, [a], [b]) catch error { "{error}" })
}

test "case and spaces make no difference to a pronoun" (a_typing: Typing, b_typing: Typing) {
  for a in Usual.all {
    for b in Usual.all {
      expect reading(person("Kit", a, a_typing), person("Ren", b, b_typing))
        == reading(person("Kit", a, plainly), person("Ren", b, plainly))
    }
  }
}
