import ./household { after }

test "RECIPES lists what's planned, once each" {
  var home = after(["RECIPE soup: 1 g anise, 1 g salt", "RECIPE pie: 1 g salt", "WANT 1 g tea"])
  expect home.send("RECIPES") == "OK 2\nRECIPE pie\nRECIPE soup"
}

test "PANTRY lists what's at home, leftovers included" {
  var home =
    after(["HAVE 1 cup oil", "WANT 1 lb rice", "GOT 1 1 kg rice", "GOT 2 2 each oil", "DONE"])
  expect home.send("PANTRY") == "OK 3\nHAVE 236.58 ml oil\nHAVE 2 each oil\nHAVE 546.4 g rice"
}

test "SHOW explains an item" {
  var home = after([
    "RECIPE bread: 2 1/3 cup flour",
    "bob> WANT 1 lb flour",
    "HAVE 50 g flour",
    "ann> GOT a7 1 kg flour",
    "PACK 1 kg flour",
    "CONVERT 1 cup = 120 g flour",
    "AISLE 4 flour",
  ])
  expect home.send("SHOW Flour").lines() == [
    "OK 7",
    "RECIPE bread: 2 1/3 cup flour",
    "WANT 1 lb flour, bob",
    "HAVE 50 g flour",
    "GOT a7 1 kg flour, ann",
    "PACK 1 kg flour",
    "CONVERT 1 cup = 120 g flour",
    "AISLE 4 flour",
  ]
  expect home.send("SHOW sugar") == "OK 0"
}
