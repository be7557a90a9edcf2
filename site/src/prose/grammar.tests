test "a pattern gives each of its choices, and nothing else" {
  var dice = Dice(1, :wording, 0, 0)
  var said = Set<Text>()
  for _ in 0..200 { said.add(say(edit dice, ["[fee|[fi|fo]] fum[|!]"])) }
  expect said == Set.of(["fee fum", "fee fum!", "fi fum", "fi fum!", "fo fum", "fo fum!"])
}

expect with_capitals("the Abbess called. the end.") == "The Abbess called. The end."
expect with_capitals("") == ""
expect quantity(1, :ale) == "one barrel of ale"
expect quantity(12, :cheese) == "twelve cheeses"
expect quantity(1300, :sheep) == "1,300 sheep"
expect series(["fee"]) == "fee"
expect series(["fee", "fi", "fo"]) == "fee, fi and fo"
