test "a verb in the present gets its singular" {
  pairs = """
    share/shares push/pushes watch/watches fix/fixes pass/passes buzz/buzzes focus/focuses
    reply/replies play/plays buy/buys go/goes undo/undoes veto/vetoes demo/demos boo/boos
    obey/obeys deploy/deploys
    quiz/quizzes stomach/stomachs alias/aliases have/has behave/behaves do/does are/is
    need/needs succeed/succeeds embed/embeds present/presents relent/relents put/puts
    dissent/dissents co-own/co-owns re-do/re-does sauté/sautés DM/DMs Are/Is Reply/Replies Go/Goes
    don't/doesn't aren't/isn't haven’t/hasn’t Don't/Doesn't SHARE/SHARES TRY/TRIES AREN'T/ISN'T
    """

  for pair in pairs.words() {
    (plural, singular) = pair.cut('/')
    expect conjugate(plural) == Verb { plural, singular: singular else panic("a pair has a /") }
  }
}

test "past tenses and modals are the same for everyone" {
  words = """
    shared replied agreed disagreed sent left found went had did rewrote withdrew re-sent led
    troubleshot babysat pureed Shared DMed can must will cannot can't won't didn't shouldn’t
    """

  for word in words.words() {
    expect conjugate(word) == Verb { plural: word, singular: word }
  }
}

test "any form of be, have or do gives both" {
  expect conjugate(each("be", "is")) == Verb { plural: "are", singular: "is" }
  expect conjugate(each("were", "was")) == Verb { plural: "were", singular: "was" }
  expect conjugate("wasn't") == Verb { plural: "weren't", singular: "wasn't" }
  expect conjugate("has") == Verb { plural: "have", singular: "has" }
  expect conjugate("does") == Verb { plural: "do", singular: "does" }
}

test "what can't be conjugated isn't guessed at" {
  expect conjugate(each("", "shares", "sign up", " share", "'re", "co-", "42")) is none
}
