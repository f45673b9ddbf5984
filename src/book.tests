import ./household { after }

test "BOOK lists the saved recipes by name, and gives each as it was saved" {
  var home = after([
    "SAVE 4 pancakes: 2 cup milk, 3 each egg",
    "save  100  Apple  Pie:1 1/2 LB Apple, 2/6 cup sugar, 0.250 lb apple",
    "SAVE 1 éclair: 1 each egg",
  ])
  expect home.send("BOOK") == "OK 3\nSAVE 100 apple pie\nSAVE 4 pancakes\nSAVE 1 éclair"
  expect home.send("BOOK Pancakes") == "OK 1\nSAVE 4 pancakes: 2 cup milk, 3 each egg"
  expect home.send("BOOK apple pie")
    == "OK 1\nSAVE 100 apple pie: 1.5 lb apple, 1/3 cup sugar, 0.25 lb apple"
}

test "a saved recipe can be replaced or forgotten, and never touches an item or a RECIPE" {
  var home = after(["RECIPE soup: 1 g salt", "SAVE 2 soup: 1 l stock", "SAVE 3 soup: 5 g salt"])
  expect home.send("BOOK soup") == "OK 1\nSAVE 3 soup: 5 g salt"
  home.tell(["FORGET Soup"])
  for line in ["FORGET soup", "BOOK soup"] { expect home.send(line) == "ERR missing" }
  expect home.send("BOOK") == "OK 0"
  expect home.list() == ["BUY 1 g salt, loose"]

  home.tell(["SAVE 2 soup: 1 l stock", "DROP soup", "START s1", "DONE"])
  expect home.send("BOOK") == "OK 1\nSAVE 2 soup"
  expect home.state.items.size() == 0
}

test "a recipe's name may begin with a number" {
  name = each("1/2 pound burgers", "7 layer dip", "sweet/sour pork")
  var home = after(["SAVE 4 {name}: 1 g salt"])
  expect home.send("BOOK {name}") == "OK 1\nSAVE 4 {name}: 1 g salt"
}

test "a SAVE that's rejected is told why, and leaves the book as it was" {
  var home = after(["SAVE 2 stew: 1 l stock"])
  for (line, reason) in [
    ("SAVE 101 stew: 1 g salt", "too_large"),
    ("SAVE 99999999999999999999 stew: 1 g salt", "too_large"),
    ("SAVE 0 stew: 1 g salt", "bad_number"),
    ("SAVE -1 stew: 1 g salt", "bad_number"),
    ("SAVE 2.0 stew: 1 g salt", "bad_number"),
    ("SAVE 100.5 stew: 1 g salt", "bad_number"),
    ("SAVE stew: 1 g salt", "bad_number"),
    ("SAVE : 1 g salt", "bad_number"),
    ("SAVE 2: 1 g salt", "bad_name"),
    ("SAVE 2 stew", "bad_syntax"),
    ("SAVE 2 stew:", "bad_syntax"),
    ("SAVE 2 stew: 0 g salt", "bad_number"),
    ("SAVE 2 stew: 1 pinch salt", "bad_unit"),
    ("SAVE 2 stew: 1001 l stock", "too_large"),
    ("SAVE 2 stew: {List.filled(101, "1 g salt").join(", ")}", "full"),
    ("FORGET", "bad_name"),
    ("BOOK a, b", "bad_name"),
  ] {
    expect home.send(line) == "ERR {reason}"
    expect home.send("BOOK stew") == "OK 1\nSAVE 2 stew: 1 l stock"
  }
}

test "the book has up to 1,000 recipes" {
  var home = after([])
  for i in 0..1_000 { home.tell(["SAVE 1 r{i}: 1 g a{i}, 1 g b{i}, 1 g c{i}"]) }

  expect home.send("SAVE 1 more: 1 g salt") == "ERR full"
  home.tell(["SAVE 2 r0: 1 g salt", "FORGET r1", "SAVE 1 more: 1 g salt"])
}
