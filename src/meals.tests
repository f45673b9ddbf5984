import ./household { after }

// ## Planning

test "a meal is planned from the book as it is, and stays so whatever happens to the book" {
  var home = after(["SAVE 4 pancakes: 2 cup milk, 3 each egg", "PACK 1 l milk"])
  expect home.list().is_empty()
  expect home.send("BOOK") == "OK 1\nSAVE 4 pancakes"
  expect home.send("BOOK Pancakes") == "OK 1\nSAVE 4 pancakes: 2 cup milk, 3 each egg"

  home.tell(["PLAN monday: 6 pancakes"])
  for line in ["PLAN friday: 2 pancakes", "SAVE 2 pancakes: 9 each egg", "FORGET pancakes"] {
    home.tell([line])
    expect home.list() == ["BUY 6 each egg, loose", "BUY 1 l milk, 1 x 1 l"]
  }

  home.tell(["UNPLAN friday"])
  expect home.send("SHOW egg") == "OK 1\nMEAL monday: 4.5 each egg"
  expect home.send("MEALS") == "OK 1\nPLAN monday: 6 pancakes, lacks egg, milk"
}

test "shares are rounded down, so that two parts of a recipe don't need more than the whole" {
  var home = after([
    "PACK 1 l stock",
    "SAVE 7 soup: 1 l stock",
    "PLAN monday: 3 soup",
    "PLAN tuesday: 4 soup",
  ])
  expect home.list() == ["BUY 1 l stock, 1 x 1 l"]
  expect home.send("SHOW stock")
    == "OK 3\nMEAL monday: 857/2000 l stock\nMEAL tuesday: 857/1500 l stock\nPACK 1 l stock"

  home.tell(["ann> START s1", "PLAN tuesday: 5 soup"])
  expect home.list() == ["BUY 2 l stock, 2 x 1 l", "EXTRA 1 l stock"]
}

test "each ingredient is scaled by itself, and never to 0" {
  var home = after(["SAVE 100 rice: 0.001 g saffron, 0.001 kg saffron", "PLAN monday: 1 rice"])
  expect home.send("SHOW saffron")
    == "OK 2\nMEAL monday: 1/6000 g saffron\nMEAL monday: 1/6000 kg saffron"
}

test "planning a meal again replaces all its shares, and unplanning it leaves the pantry" {
  var home = after(["HAVE 1 g salt", "SAVE 1 a: 5 g salt, 1 g tea", "SAVE 1 b: 2 g salt"])
  home.tell(["PLAN Monday: 1 a", "plan monday:2 B"])
  expect home.list() == ["BUY 3 g salt, loose"]
  home.tell(["UNPLAN MONDAY"])
  expect home.send("SHOW salt") == "OK 1\nHAVE 1 g salt"
  expect home.send("UNPLAN monday") == "ERR missing"
}

test "a meal, a saved recipe and a RECIPE may have the same name" {
  var home = after(["SAVE 1 pie: 1 g salt", "PLAN pie: 2 pie", "RECIPE pie: 10 g salt"])
  (line, left) = each(("DROP pie", 2), ("UNPLAN pie", 10), ("FORGET pie", 12))
  home.tell([line])
  expect home.list() == ["BUY {left} g salt, loose"]
}

test "a request about a meal that's rejected is told why, and changes nothing" {
  var home = after(["SAVE 1 feast: 600 kg rice", "PLAN feast: 1 feast"])
  for (line, reason) in [
    ("PLAN feast: 2 feast", "too_large"),
    ("SAVE 101 stew: 1 g salt", "too_large"),
    ("PLAN feast: 101 stew", "too_large"),
    ("PLAN feast: 0 feast", "bad_number"),
    ("PLAN feast: 1.5 feast", "bad_number"),
    ("PLAN feast: feast", "bad_number"),
    ("PLAN feast: 1 stew", "missing"),
    ("BOOK stew", "missing"),
    ("FORGET stew", "missing"),
    ("UNPLAN stew", "missing"),
    ("DROP feast", "missing"),
    ("PLAN feast", "bad_syntax"),
    ("PLAN : 1 feast", "bad_name"),
    ("PLAN feast: 1", "bad_name"),
    ("UNPLAN", "bad_name"),
    ("MEALS feast", "bad_syntax"),
    ("COOKED", "bad_id"),
    ("COOKED é feast", "bad_id"),
    ("COOKED feast", "bad_name"),
    ("COOKED c1 stew", "missing"),
  ] {
    expect home.send(line) == "ERR {reason}"
    expect home.send("RECIPES") == "OK 0"
    expect home.send("MEALS") == "OK 1\nPLAN feast: 1 feast, lacks rice"
    expect home.list() == ["BUY 600000 g rice, loose"]
  }
}

test "an amount may be scaled right up to the limit" {
  var home = after(["SAVE 1 a: 10 kg rice", "SAVE 100 b: 1000 kg rice", "SAVE 1 c: 10.001 kg rice"])
  home.tell(["PLAN a: 100 a", "PLAN b: 100 b"])
  expect home.send("PLAN c: 100 c") == "ERR too_large"
  expect home.list() == ["BUY 2000000 g rice, loose"]
}

test "there are up to 200 meals, whose shares count toward an item's 200" {
  var home = after(["SAVE 1 a: 1 g salt", "SAVE 1 b: 1 g tea", "SAVE 1 c: 1 g salt, 1 g salt"])
  for i in 0..200 { home.tell(["PLAN m{i}: 1 a"]) }

  for line in ["PLAN more: 1 b", "PLAN m0: 1 c", "WANT 1 g salt"] {
    expect home.send(line) == "ERR full"
  }

  home.tell(["PLAN m0: 2 a", "UNPLAN m1", "PLAN more: 1 b"])
  expect home.list() == ["BUY 200 g salt, loose", "BUY 1 g tea, loose"]
}

// ## What's ready

test "a meal is ready if the pantry covers it, whatever else is needed or in a cart" {
  var home = after(["HAVE 4 each egg", "SAVE 1 omelet: 1 each egg, 1 each egg", "WANT 9 each egg"])
  home.tell(["PLAN c: 2 omelet", "PLAN a: 2 omelet", "PLAN b: 3 omelet", "GOT 1 50 each egg"])
  expect home.send("MEALS").lines()
    == ["OK 3", "PLAN a: 2 omelet, ready", "PLAN b: 3 omelet, lacks egg", "PLAN c: 2 omelet, ready"]
}

test "what a meal lacks is sorted, and named once however many measures it's needed in" {
  var home = after(["SAVE 1 a: 1 g tea, 1 g épice, 1 g corn, 1 ml corn, 1 g salt", "PLAN m: 1 a"])
  home.tell(["HAVE 1 g salt", each("HAVE 0 g corn", "HAVE 1 kg corn")])
  expect home.send("MEALS") == "OK 1\nPLAN m: 1 a, lacks corn, tea, épice"
  home.tell(["HAVE 3 g corn", "CONVERT 1 ml = 2 g corn"])
  expect home.send("MEALS") == "OK 1\nPLAN m: 1 a, lacks tea, épice"
}

// ## Finishing a trip

test "a meal's food stays set aside, however many trips end" {
  var home = after(["PACK 12 each egg", "SAVE 2 omelet: 7 each egg", "PLAN monday: 2 omelet"])
  home.tell(["ann> GOT a1 12 each egg", "DONE", "START s1", "DONE"])
  expect home.list().is_empty()
  expect home.send("PANTRY") == "OK 1\nHAVE 12 each egg"
  expect home.send("MEALS") == "OK 1\nPLAN monday: 2 omelet, ready"

  home.tell(["HAVE 12 each egg", "RECIPE cake: 10 each egg"])
  expect home.list() == ["BUY 12 each egg, 1 x 12 each"]
  home.tell(["UNPLAN monday"])
  expect home.list().is_empty()
  expect home.send("PANTRY") == "OK 1\nHAVE 12 each egg"
}

test "DONE only uses up an item's other shares once there's enough for its meals too" {
  var home = after(["SAVE 1 cocoa: 250 ml milk", "PLAN monday: 2 cocoa", "PACK 1 l milk"])
  home.tell(["WANT 1 l milk", "ann> GOT a1 1 l milk", "DONE"])
  expect home.send("PANTRY") == "OK 1\nHAVE 1000 ml milk"
  expect home.list() == ["BUY 1 l milk, 1 x 1 l"]

  home.tell(["ann> GOT a2 1 l milk", "DONE"])
  expect home.send("SHOW milk")
    == "OK 3\nMEAL monday: 500 ml milk\nHAVE 1000 ml milk\nPACK 1 l milk"
  home.tell(["COOKED c1 monday"])
  expect home.send("PANTRY") == "OK 1\nHAVE 500 ml milk"
  expect home.send("MEALS") == "OK 0"
}

test "a meal's food that doesn't convert evenly is still enough for it after DONE" {
  var home = after(["PACK 1 kg apple", "CONVERT 7 each = 1 kg apple", "SAVE 1 pie: 4 each apple"])
  home.tell(["PLAN monday: 1 pie", "WANT 3 each apple", "GOT 1 1 kg apple", "DONE"])
  expect home.list().is_empty()
  expect home.send("PANTRY") == "OK 1\nHAVE 571.42 g apple"
  expect home.send("MEALS") == "OK 1\nPLAN monday: 1 pie, ready"
}

test "DONE doesn't convert what's at home if only meals need it" {
  var home = after(["CONVERT 1 ml = 2 g honey", "HAVE 9 ml honey", "SAVE 1 tea: 4 g honey"])
  home.tell(["PLAN monday: 1 tea", "START s1", "DONE"])
  expect home.send("PANTRY") == "OK 1\nHAVE 9 ml honey"
}

test "the meals' food counts toward what the pantry can hold" {
  var home = after(["CONVERT 1 ml = 1000 kg lead", "HAVE 1 l lead", "SAVE 1 a: 999 ml lead"])
  home.tell(["PLAN monday: 1 a", "WANT 1 g lead"])
  home.tell(["DONE", "START s1"])
  expect home.send("DONE") == "ERR too_large"
}

// ## Cooking

test "a COOKED counts once, and its id follows the rules for all ids" {
  var home = after(["HAVE 10 each egg", "SAVE 1 omelet: 2 each egg", "PLAN lunch: 2 omelet"])
  home.tell(["COOKED c1 lunch", "PLAN lunch: 1 omelet"])
  expect home.send("COOKED c1 Lunch") == "OK repeat"
  expect home.send("PANTRY") == "OK 1\nHAVE 6 each egg"
  expect home.send("MEALS") == "OK 1\nPLAN lunch: 1 omelet, ready"
  for line in ["COOKED c1 supper", "START c1"] { expect home.send(line) == "ERR id_in_use" }
  for line in ["UNDO c1", "COOKED c2 supper"] { expect home.send(line) == "ERR missing" }

  home.tell(["COOKED c2 lunch"])
  expect home.send("ann> COOKED c2 lunch") == "ERR missing"
  expect home.send("PANTRY") == "OK 1\nHAVE 4 each egg"
}

test "a meal can't be cooked from a cart, but we can make do without what nobody bought" {
  var home = after(["HAVE 1 each onion", "SAVE 4 chili: 500 g beef, 2 each onion"])
  home.tell(["PLAN monday: 4 chili", "ann> GOT a1 500 g beef"])
  expect home.send("MEALS") == "OK 1\nPLAN monday: 4 chili, lacks beef, onion"
  expect home.send("COOKED c1 monday") == "ERR in_cart beef"

  home.tell(["DONE", "COOKED c1 monday"])
  expect home.list().is_empty()
  for query in ["PANTRY", "MEALS"] { expect home.send(query) == "OK 0" }
}

test "a meal that isn't ready can't be cooked while someone else may be buying its food" {
  var home = after(["HAVE 2 each egg", "SAVE 1 omelet: 2 each egg", "SAVE 1 chili: 500 g beef"])
  home.tell(["PLAN sun: 1 omelet", "PLAN mon: 1 chili", "ann> START s", "COOKED c1 sun"])
  expect home.send("COOKED c2 mon") == "ERR still_out ann"
  home.tell(["ann> GOT a 500 g beef"])
  expect home.send("COOKED c2 mon") == "ERR in_cart beef"

  home.tell(["ann> DONE d", "COOKED c2 mon", "PLAN tue: 1 chili"])
  expect home.list() == ["BUY 500 g beef, loose"]
}

test "COOKED waits for just the others who are out, and is judged by that before the limits" {
  var home = after(["CONVERT 1 ml = 1000 kg lead", "HAVE 1 l lead", "SAVE 1 a: 1 g lead, 1 g tin"])
  home.tell(["PLAN m: 1 a", "cook> START s", "bob> START s", "ann> START s"])
  expect home.send("COOKED c1 n") == "ERR missing"
  expect home.send("COOKED c1 m") == "ERR still_out ann, bob"
  home.tell(["ann> BACK k", "bob> BACK k"])
  expect home.send("COOKED c1 m") == "ERR too_large"

  home.tell(["CONVERT none lead", "COOKED c1 m", "PLAN m: 1 a", "ann> START t"])
  expect home.send("COOKED c1 m") == "OK repeat"
}

test "in_cart names just the items that are short on a line with a check-off" {
  var home = after(["SAVE 1 a: 5 g tea, 5 g corn, 5 g corn, 5 g rice, 5 g salt", "PLAN m: 1 a"])
  home.tell([
    "HAVE 5 g salt", "GOT 1 1 g tea", "GOT 2 1 g corn", "GOT 3 1 l rice", "GOT 4 1 g salt",
  ])
  expect home.send("COOKED c1 m") == "ERR in_cart corn, tea"
  home.tell(["CONVERT 1 l = 1 kg rice", "UNDO 1", "UNDO 2"])
  expect home.send("COOKED c1 m") == "ERR in_cart rice"

  home.tell(["CONVERT none rice", "COOKED c1 m"])
  expect home.list() == ["SPARE 1000 ml rice, cook", "SPARE 1 g salt, cook"]
}

test "a meal is taken from the pantry by the present conversion, and by no other" {
  var home = after(["HAVE 1 kg flour", "SAVE 4 bread: 2 cup flour", "PLAN monday: 4 bread"])
  expect home.send("MEALS") == "OK 1\nPLAN monday: 4 bread, lacks flour"
  home.tell(["COOKED c1 monday"])
  expect home.send("PANTRY") == "OK 1\nHAVE 1000 g flour"

  home.tell(["CONVERT 1 cup = 120 g flour", "PLAN monday: 6 bread"])
  expect home.send("MEALS") == "OK 1\nPLAN monday: 6 bread, ready"
  home.tell(["COOKED c2 monday"])
  expect home.send("PANTRY") == "OK 1\nHAVE 640 g flour"
}

test "what cooking leaves stays in its line's measure once the conversion is gone" {
  var home = after(["HAVE 6 each apple", "CONVERT 1 each = 150 g apple"])
  home.tell(["SAVE 1 pie: 2 each apple", "PLAN mon: 1 pie", "COOKED c mon"])
  expect home.send("PANTRY") == "OK 1\nHAVE 600 g apple"
  home.tell(["CONVERT none apple", "PLAN tue: 1 pie"])
  expect home.list() == ["BUY 2 each apple, loose"]
}

test "what's left after cooking still covers the rest of its package" {
  var home = after(["HAVE 1 kg apple", "CONVERT 7 each = 1 kg apple", "SAVE 1 snack: 1 each apple"])
  for day in 0..7 { home.tell(["PLAN day {day}: 1 snack"]) }
  for day in 0..7 {
    expect home.list().is_empty() and not home.send("MEALS").contains("lacks")
    home.tell(["COOKED {day} day {day}"])
  }

  expect home.send("PANTRY") == "OK 0"
}

test "cooking leaves the other shares, and neither begins nor ends a trip" {
  var home = after(["HAVE 5 g tea", "SAVE 1 a: 2 g tea", "PLAN m: 1 a", "PLAN n: 1 a"])
  home.tell(["COOKED c1 m", "WANT 2 g tea"])
  expect home.list() == ["BUY 1 g tea, loose"]
  home.tell(["ann> START s1", "WANT 3 g tea", "ann> COOKED c2 n"])
  expect home.list() == ["BUY 2 g tea, loose", "EXTRA 1 g tea"]
  expect home.send("DONE") == "ERR still_out ann"
}

test "a COOKED is judged by the carts before the limits, and keeps its id if it's refused" {
  var home = after(["CONVERT 1 ml = 1000 kg lead", "HAVE 1 l lead", "SAVE 1 a: 1 g lead, 1 g tin"])
  home.tell(["PLAN m: 1 a", "GOT 1 1 g tin"])
  expect home.send("COOKED c1 m") == "ERR in_cart tin"
  home.tell(["UNDO 1"])
  expect home.send("COOKED c1 m") == "ERR too_large"
  home.tell(["CONVERT none lead", "COOKED c1 m"])
}
