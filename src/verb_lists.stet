// The verbs whose forms can't be told from their spelling.

// Returns the forms after "they" and after "she".
pub table irregular_forms(word: Str) -> (Str, Str)? {
  "be" or "are" or "is" => ("are", "is")
  "were" or "was"       => ("were", "was")
  "have" or "has"       => ("have", "has")
  "do" or "does"        => ("do", "does")
  "go"                  => ("go", "goes")
  "echo"                => ("echo", "echoes")
  "veto"                => ("veto", "vetoes")
  "quiz"                => ("quiz", "quizzes")
  "whiz"                => ("whiz", "whizzes")
  "alias"               => ("alias", "aliases")
  "bias"                => ("bias", "biases")
  "gas"                 => ("gas", "gases")
  "psych"               => ("psych", "psychs")
  "stomach"             => ("stomach", "stomachs")
  "synch"               => ("synch", "synchs")
  else                  => none
}

pub const modals: Set<Text> =
  word_set("can cannot could may might must ought shall should will would")

// Past tenses that don't end in "ed", or that end in "eed" as "need" does. Those that are spelled
// like their own present, such as "put" and "read", are left out, and so are taken as the present.
pub const pasts: Set<Text> = word_set("""
  abode agreed arose ate awoke babysat backlit backslid bade became befell began begot beheld bent
  besought bit blew bore bought bound broke brought built burnt came caught chose clad clung crept
  daydreamt dealt decreed did dove drank dreamt drew drove dug dwelt emceed fell felt flew flung
  forbade forbore forgave forgot forsook forswore forwent fought found freed fricasseed froze
  gainsaid gaslit gave ghostwrote got greenlit grew guaranteed had hamstrung handwrote heard held
  hid housesat hung inlaid interwove jailbroke kept kneed knelt knew laid leant leapt learnt left
  lent lit lost made meant met misunderstood paid partook peed pureed ran rang refereed rode rose
  said sang sank sat sauteed saw sent shod shone shook shot shrank shrunk sightsaw slept slew slid
  slung slunk smelt smote snuck sold sought spat speedran spelt spent spilt spoilt spoke spotlit
  sprang sprung spun squeegeed stank stole stood strode strove struck strung stuck stung stunk sunk
  swam swept swore swung taught teed thought threw throve told took tore treed trod troubleshot
  typewrote waylaid went wept woke won wore wound wove wrote wrung
  """)

// A past tense is still one after any of these, as in "rewrote" and "withdrew".
pub const prefixes: Set<Text> = word_set("co dis fore mis out over pre re un under up with")

pub const presents_that_look_past: Set<Text> = word_set(
  "bed bobsled dissent embed imbed present rebound reembed relent shed shred sled unembed wed"
)

fn word_set(words: Str) -> Set<Text> {
  var set = Set<Text>()
  for word in words.words() { set.add(word) }
  set
}
