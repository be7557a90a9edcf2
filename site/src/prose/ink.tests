test "names and riddles are picked out in the order that they come" {
  text = "My boot has something with a spout in it, poor boot."
  expect phrases(text).map(phrase => phrase.text).join("") == text
  expect phrases(text).filter(phrase => phrase.about is not none) == [
    Phrase { text: "boot", about: :boot },
    Phrase { text: "something with a spout", about: :kettle },
    Phrase { text: "boot", about: :boot },
  ]
}

expect phrases("Fum.") == [Phrase { text: "Fum.", about: none }]
