import retell { CastError, Participant, Pronouns }
import ./people { alex, bot, dana, files, mia, sam, tell }

const adds = `{a:They} [add] {b:them}.`

test "the viewer is you, and the verb agrees" {
  expect tell(adds, "dana", [dana], [sam]) == "You add Sam."
  expect tell(adds, "sam", [dana], [sam]) == "Dana adds you."
  expect tell(adds, "mia", [dana], [sam]) == "Dana adds Sam."
  expect tell(adds, none, [dana], [sam]) == "Dana adds Sam."
}

test "an object that's also the subject is reflexive" {
  expect tell(adds, "dana", [dana], [dana]) == "You add yourself."
  expect tell(adds, none, [dana], [dana]) == "Dana adds herself."
  expect tell(adds, none, [sam], [sam]) == "Sam adds himself."
  expect tell(adds, none, [alex], [alex]) == "Alex adds themself."
  expect tell(adds, none, [bot], [bot]) == "deploy-bot adds itself."
  expect tell(adds, none, [files], [files]) == "The files add themselves."
}

test "a namesake is someone else" {
  other = Participant("dana2", "Dana", Pronouns.she())
  expect tell(adds, "dana", [dana], [other]) == "You add Dana."
}

test "several in one role are listed, with the viewer first" {
  expect tell(adds, none, [dana, sam], [mia]) == "Dana and Sam add Mia."
  expect tell(adds, "sam", [dana, sam, alex], [mia]) == "You, Dana and Alex add Mia."
  expect tell(adds, none, [dana, sam], [sam, dana]) == "Dana and Sam add themselves."
  expect tell(adds, "sam", [dana, sam], [sam, dana]) == "You and Dana add yourselves."
}

test "a subject that's part of the object is reflexive there" {
  expect tell(adds, none, [dana], [sam, dana]) == "Dana adds herself and Sam."
  expect tell(adds, "dana", [dana], [sam, dana]) == "You add yourself and Sam."
  expect tell(adds, "sam", [dana], [mia, sam, dana]) == "Dana adds herself, you and Mia."
  expect tell(adds, none, [dana, sam], [mia, sam, dana]) == "Dana and Sam add themselves and Mia."
}

test "possessives" {
  source = `{a:Their} turn`
  expect tell(source, "dana", [dana]) == "Your turn"
  expect tell(source, none, [dana]) == "Dana's turn"
  expect tell(source, none, [Participant("j", "James", Pronouns.he())]) == "James's turn"
  expect tell(source, none, [files]) == "The files' turn"
  expect tell(source, none, [Participant("c", "Children", Pronouns.they(), :plural)])
    == "Children's turn"
  expect tell(source, none, [dana, mia, sam]) == "Dana, Mia and Sam's turn"
  expect tell(source, "sam", [dana, mia, sam]) == "Your, Dana's and Mia's turn"
  expect tell(`It's {a:theirs}`, "dana", [dana]) == "It's yours"
  expect tell(`{a:Theirs} won`, "dana", [dana]) == "Yours won"
  expect tell(`It's {a:theirs}`, none, [dana]) == "It's Dana's"
}

test "only a plural name that ends in s takes a bare apostrophe, description or not" {
  source = `{a:their} turn`
  expect tell(source, none, [Participant("b", "the boss", Pronouns.he()).as_description()])
    == "the boss's turn"
  expect tell(source, none, [Participant("o", "Owls", Pronouns.they(), :plural)]) == "Owls' turn"
  expect tell(source, none, [Participant("o", "OWLS", Pronouns.they(), :plural)]) == "OWLS' turn"
}

test "a list takes a capital only if its first name is a description" {
  expect tell(adds, none, [bot, files], [sam]) == "deploy-bot and the files add Sam."
  expect tell(adds, none, [files, bot], [sam]) == "The files and deploy-bot add Sam."
  expect tell(adds, "bot", [bot, files], [sam]) == "You and the files add Sam."
}

test "a name is printed as it was given, and is never read as markup" {
  name = each("bell hooks", `{b:them} [add]`, "李. Ó")
  expect tell(adds, none, [Participant("x", name, Pronouns.she())], [sam]) == "{name} adds Sam."
}

expect tell(adds, none, [dana]) fails :missing_role("b")

test "a value is printed as it was given, and neither holds marks nor ends a sentence" {
  source = `{a:They} [assign] {title} to {a:them}.`
  title = each("", `Fix {a:them} [now]. Then `)
  expect tell(source, none, [dana], values: [("title", title)])
    == "Dana assigns {title} to herself."
}

test "of a value that's given twice, the last counts" {
  values = [("title", "Draft"), ("unused", "Memo"), ("title", "Final")]
  expect tell(`{title}`, none, [], values: values) == "Final"
}

test "a role without its form is refused, with advice" {
  expect tell(`{a} left`, none, [dana]) fails :missing_value("a")
  expect "{CastError.missing_value("a")}" == `no value is named a. If it's a role, write {a:they}`
}
