test "Mia's feed" {
  expect feed().map(event => event.text_for("mia")) == [
    "Dana shared her folder with you and the rest of the design team.",
    `Alex has assigned themself and you to "Logo".`,
    "Dana wants you to check her draft.",
    "Alex says they are done.",
    "You and the rest of the design team say you are done.",
    "You, Alex and 48 others like the logo.",
    "You have joined the design team.",
  ]
}
