test "a verb in the present gets its singular" {
  pairs = """
    share/shares push/pushes watch/watches fix/fixes pass/passes buzz/buzzes focus/focuses
    reply/replies play/plays buy/buys go/goes undo/undoes veto/vetoes demo/demos boo/boos
    obey/obeys deploy/deploys
    quiz/quizzes stomach/stomachs alias/aliases have/has behave/behaves do/does are/is
    need/needs succeed/succeeds embed/embeds present/presents relent/relents put/puts
    dissent/dissents co-own/co-owns re-do/re-does sauté/sautés DM/DMs Are/Is Reply/Replies Go/Goes
    don't/doesn't aren't/isn't haven’t/hasn’t Don't/Doesn't SHARE/SHARES TRY/TRIES AREN'T/ISN'T
    """

  for pair in pairs.words() {
    (plural, singular) = pair.cut('/')
    expect conjugate(plural) == Verb { plural, singular: singular else panic("a pair has a /") }
  }
}

test "past tenses and modals are the same for everyone" {
  words = """
    shared replied agreed disagreed sent left found went had did rewrote withdrew re-sent led
    troubleshot babysat pureed Shared DMed can must will cannot can't won't didn't shouldn’t
    """

  for word in words.words() {
    expect conjugate(word) == Verb { plural: word, singular: word }
  }
}

test "any form of be, have or do gives both" {
  expect conjugate(each("be", "is")) == Verb { plural: "are", singular: "is" }
  expect conjugate(each("were", "was")) == Verb { plural: "were", singular: "was" }
  expect conjugate("wasn't") == Verb { plural: "weren't", singular: "wasn't" }
  expect conjugate("has") == Verb { plural: "have", singular: "has" }
  expect conjugate("does") == Verb { plural: "do", singular: "does" }
}

test "what can't be conjugated isn't guessed at" {
  expect conjugate(each("", "shares", "sign up", " share", "'re", "co-", "42")) is none
}

// These are listed from English, and not from verb_lists. A past that's also a present, such as
// "put" or "lay", is left out, and so is a present that's also a past, such as "found".
const presents_and_pasts = """
  abide/abode arise/arose awake/awoke babysit/babysat backlight/backlit backslide/backslid
  bear/bore become/became
  befall/befell beget/begot begin/began behold/beheld bend/bent beseech/besought bid/bade
  bind/bound bite/bit bleed/bled blow/blew break/broke breastfeed/breastfed breed/bred
  bring/brought build/built burn/burnt buy/bought catch/caught choose/chose cling/clung clothe/clad
  come/came cowrite/cowrote creep/crept daydream/daydreamt deal/dealt dig/dug dive/dove do/did
  draw/drew dream/dreamt drink/drank drive/drove dwell/dwelt eat/ate fall/fell feed/fed feel/felt
  fight/fought find/found flee/fled fling/flung fly/flew forbear/forbore forbid/forbade
  foresee/foresaw foretell/foretold forget/forgot forgive/forgave forgo/forwent forsake/forsook
  forswear/forswore freeze/froze gainsay/gainsaid gaslight/gaslit get/got ghostwrite/ghostwrote
  give/gave go/went greenlight/greenlit grow/grew hamstring/hamstrung handwrite/handwrote hang/hung
  hear/heard hide/hid hold/held housesit/housesat inlay/inlaid interweave/interwove
  jailbreak/jailbroke keep/kept kneel/knelt know/knew lay/laid lead/led lean/leant leap/leapt
  learn/learnt leave/left lend/lent light/lit lose/lost make/made mean/meant meet/met
  mislead/misled misspell/misspelt mistake/mistook misunderstand/misunderstood outdo/outdid
  outgrow/outgrew overcome/overcame override/overrode oversee/oversaw overwrite/overwrote
  partake/partook pay/paid plead/pled prepay/prepaid rebuild/rebuilt redo/redid repay/repaid
  rerun/reran resend/resent rewind/rewound ride/rode ring/rang rise/rose run/ran say/said
  see/saw seek/sought sell/sold send/sent shake/shook shine/shone shoe/shod
  shoot/shot shrink/shrank shrink/shrunk sightsee/sightsaw sing/sang sink/sank sink/sunk sit/sat
  slay/slew sleep/slept slide/slid sling/slung slink/slunk smell/smelt smite/smote sneak/snuck
  speak/spoke speed/sped speedrun/speedran spell/spelt spend/spent spill/spilt spin/spun spit/spat
  spoil/spoilt spotlight/spotlit spring/sprang spring/sprung stand/stood steal/stole stick/stuck
  sting/stung stink/stank stink/stunk stride/strode strike/struck string/strung strive/strove
  swear/swore sweep/swept swim/swam swing/swung take/took teach/taught tear/tore tell/told
  think/thought thrive/throve throw/threw tread/trod troubleshoot/troubleshot typewrite/typewrote
  undergo/underwent understand/understood undertake/undertook undo/undid unfreeze/unfroze
  unhide/unhid uphold/upheld wake/woke waylay/waylaid wear/wore weave/wove weep/wept win/won
  wind/wound withdraw/withdrew withhold/withheld withstand/withstood wring/wrung write/wrote
  """

// Regular verbs whose present or past is easily taken for the other.
const lookalikes = """
  agree/agreed decree/decreed disagree/disagreed emcee/emceed free/freed fricassee/fricasseed
  guarantee/guaranteed knee/kneed pee/peed puree/pureed referee/refereed sautee/sauteed
  squeegee/squeegeed tee/teed tree/treed exceed/exceeded heed/heeded need/needed proceed/proceeded
  reseed/reseeded succeed/succeeded weed/weeded bed/bedded bobsled/bobsledded embed/embedded
  reembed/reembedded shred/shredded sled/sledded wed/wedded assent/assented consent/consented
  dissent/dissented present/presented represent/represented relent/relented repent/repented
  confound/confounded rebound/rebounded
  """

test "an English verb changes in the present, and never in the past" {
  for pair in "{presents_and_pasts} {lookalikes}".words() {
    (present, some(past)) = pair.cut('/') else panic("a pair has a /")
    verb = conjugate(present) else panic("{present} is refused")
    expect verb.plural == present
    expect verb.singular != present
    expect conjugate(past) == Verb { plural: past, singular: past }
  }
}
