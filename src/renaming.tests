import ./household { after }

test "the book, the meals and the pantry have an item's new name" {
  var home = after([
    "SAVE 2 omelet: 4 each egs, 50 g feta, 1 each egs",
    "PLAN monday: 4 omelet",
    "HAVE 3 each egs",
    "RENAME egs: large egg",
  ])
  expect home.send("BOOK omelet")
    == "OK 1\nSAVE 2 omelet: 4 each large egg, 50 g feta, 1 each large egg"
  expect home.send("MEALS") == "OK 1\nPLAN monday: 4 omelet, lacks feta, large egg"
  expect home.list() == ["BUY 100 g feta, loose", "BUY 7 each large egg, loose"]
  home.tell(["HAVE 12 each large egg", "COOKED c1 monday"])
  expect home.send("PANTRY") == "OK 1\nHAVE 2 each large egg"
}

test "an item that's only in the book can be renamed, and recipes and meals keep their names" {
  var home = after(["SAVE 2 rice: 150 g rice", "RENAME rice: basmati"])
  expect home.list().is_empty() and home.state.items.size() == 0
  expect home.send("BOOK rice") == "OK 1\nSAVE 2 rice: 150 g basmati"
  home.tell(["PLAN rice: 4 rice"])
  expect home.list() == ["BUY 300 g basmati, loose"]
  expect home.send("MEALS") == "OK 1\nPLAN rice: 4 rice, lacks basmati"

  home.tell(["RENAME basmati: rice", "RECIPE rice: 1 g rice", "RENAME rice: arborio"])
  expect home.send("SHOW arborio") == "OK 2\nMEAL rice: 300 g arborio\nRECIPE rice: 1 g arborio"
  expect home.send("MEALS") == "OK 1\nPLAN rice: 4 rice, lacks arborio"
}

test "a RENAME that's rejected is told why, and changes nothing" {
  var home = after(["WANT 2 each lime", "AISLE 1 lemon", "SAVE 1 juice: 3 each orange"])
  for (line, reason) in [
    ("RENAME lime: lemon", "name_in_use"),
    ("RENAME lime: orange", "name_in_use"),
    ("RENAME lime: LIME", "name_in_use"),
    ("RENAME kiwi: lemon", "missing"),
    ("RENAME kiwi: kiwi", "missing"),
    ("RENAME juice: drink", "missing"),
    ("RENAME lime key lime", "bad_syntax"),
    ("RENAME", "bad_syntax"),
    ("RENAME lime:", "bad_name"),
    ("RENAME : lime", "bad_name"),
    ("RENAME lime: a, b", "bad_name"),
    ("RENAME lime: a: b", "bad_name"),
    ("RENAME kiwi: {"x".repeat(65)}", "bad_name"),
  ] {
    expect home.send(line) == "ERR {reason}"
    expect home.list() == ["BUY 2 each lime, loose"]
  }

  home.tell(["RENAME lime: key lime"])
  expect home.send("RENAME lime: key lime") == "ERR missing"
}

test "any one line of SHOW puts a name in use" {
  var home = after([
    "WANT 1 g tea",
    each(
      "WANT 1 g x",
      "HAVE 1/6000 ml x",
      "GOT 1 1 g x",
      "PACK 1 g x",
      "CONVERT 1 l = 1 g x",
      "AISLE 0 x",
    ),
  ])
  shown = home.send("SHOW x")
  expect home.send("RENAME tea: x") == "ERR name_in_use"
  home.tell(["RENAME x: y"])
  expect home.send("SHOW y") == shown.replace(" x", " y")
}

test "the old name is free for another item" {
  var home = after(["PACK 1 l milk", "WANT 1500 ml milk", "RENAME milk: oat milk"])
  home.tell(["ann> START s1", "ann> GOT a1 2 l oat milk", "ann> BACK b1", "ann> DONE d1"])
  expect home.send("PANTRY") == "OK 1\nHAVE 500 ml oat milk"
  home.tell(["WANT 200 ml milk"])
  expect home.list() == ["BUY 200 ml milk, loose"]
}

test "an item can be renamed at the limit of items" {
  var home = after(["SAVE 1 pot: 1 g tee"])
  for i in 1..=2_000 { home.tell(["AISLE 1 item{i}"]) }

  expect home.send("WANT 1 g salt") == "ERR full"
  home.tell(["RENAME item7: salt", "WANT 1 g salt", "RENAME tee: tea"])
  expect home.list() == ["BUY 1 g salt, loose, aisle 1"]
}

test "what rounding left of an item doesn't keep its name in use" {
  var home = after(["CONVERT 7 each = 1 kg apple", "HAVE 1 kg apple", "WANT 3 each apple"])
  home.tell(["START s1", "DONE", "WANT 4 each apple", "START s2", "DONE"])
  home.tell(["CONVERT none apple", "HAVE 1 g pear"])
  expect home.state.items.has("apple") and home.send("SHOW apple") == "OK 0"
  expect home.send("RENAME apple: quince") == "ERR missing"

  pear = home.state.item("pear")
  home.tell(["RENAME pear: apple"])
  expect home.state.item("apple") == pear
}

// ## During a trip

test "renaming neither makes an extra nor hides one" {
  var home = after(["WANT 2 each lime", "WANT 9 each lemon", "ann> START s1", "UNWANT lemon"])
  expect home.send("RENAME lemon: citron") == "ERR missing"
  home.tell(["ann> BACK b1", "RENAME lime: lemon"])
  expect home.list() == ["BUY 2 each lemon, loose"]
  home.tell(["WANT 3 each lemon", "WANT 1 each lime"])
  expect home.list()[2..] == ["EXTRA 1 each lemon", "EXTRA 1 each lime"]
}

test "an item that's renamed while it's off the list is no extra when it comes back" {
  var home = after(["SAVE 1 pot: 5 g tee", "PLAN noon: 1 pot", "ann> START s1", "UNPLAN noon"])
  home.tell(["ann> BACK b1", "RENAME tee: tea", "PLAN noon: 1 pot"])
  expect home.list() == ["BUY 5 g tea, loose"]
}

test "a check-off still counts once, and can be undone, after its item is renamed" {
  var home = after(["WANT 2 each lme", "ann> GOT a1 2 each lme", "bob> GOT b1 2 each lme"])
  home.tell(["RENAME lme: lim", "RENAME lim: lime", "PACK 1 each lme", "ann> GOT a2 1 each lme"])
  expect home.send("ann> GOT a1 2 each lme") == "OK repeat"
  expect home.send("ann> GOT a1 2 each lime") == "ERR id_in_use"
  expect home.list() == ["DOUBLE 2 each lime, ann, bob", "SPARE 1 each lme, ann"]

  home.tell(["ann> UNDO a1", "ann> UNDO a1"])
  expect home.send("ann> GOT a1 2 each lme") == "OK repeat"
  expect home.send("SHOW lime") == "OK 2\nWANT 2 each lime, cook\nGOT b1 2 each lime, bob"
  expect home.list() == ["SPARE 1 each lme, ann"]
}

// ## While someone is out

test "nothing is renamed until everyone is back, even by the one who is out" {
  var home = after(["PACK 1 l milk", "WANT 2 l milk", "bob> START s", "ann> START s"])
  expect home.send("RENAME milk: oat milk") == "ERR still_out ann, bob"
  expect home.send("RENAME kiwi: lime") == "ERR missing"
  expect home.send("RENAME milk: milk") == "ERR name_in_use"
  home.tell(["bob> BACK k"])
  expect home.send("ann> RENAME milk: oat milk") == "ERR still_out ann"

  home.tell(["ann> AISLE 4 milk", "ann> GOT a1 2 l milk", "ann> BACK k"])
  expect home.list().is_empty()
  home.tell(["RENAME milk: oat milk", "DONE d"])
  expect home.send("SHOW oat milk") == "OK 2\nPACK 1 l oat milk\nAISLE 4 oat milk"
}

test "a shopper's late check-off covers what she saw, since RENAME is refused while she's out" {
  var home = after(["WANT 1 kg tomatos", "ann> START s"])
  expect home.send("RENAME tomatos: tomatoes") == "ERR still_out ann"
  home.tell([each("ann> AISLE 4 tomatos", "WANT 1 kg tomatos"), "ann> GOT a1 1 kg tomatos"])
  expect home.list().is_empty()
}

test "a check-off that followed an old name is still a repeat once its shopper is out" {
  var home = after(["WANT 1 kg tomatos", "RENAME tomatos: tomatoes", "ann> START s"])
  home.tell(["bob> GOT b1 1 kg tomatos"])
  expect home.list().is_empty()
  home.tell(["bob> START s"])
  expect home.send("bob> GOT b1 1 kg tomatos") == "OK repeat"
  expect home.list().is_empty()
}

// ## Late check-offs from someone who isn't out

test "a late check-off of an old name counts for its item, and a double is found" {
  var home = after(["WANT 2 each lme", "ann> START s1", "ann> BACK k", "RENAME lme: lim"])
  home.tell(["RENAME lim: lime", "ann> GOT a1 2 each lme"])
  expect home.list().is_empty()
  expect home.send("SHOW lme") == "OK 0"
  expect home.send("RENAME lme: kiwi") == "ERR missing"
  expect home.send("ann> GOT a1 2 each lme") == "OK repeat"

  home.tell(["bob> GOT b1 2 each {each("lme", "lim", "lime")}"])
  expect home.list() == ["DOUBLE 2 each lime, ann, bob"]
  home.tell(["ann> UNDO a1", "bob> UNDO b1"])
  expect home.list() == ["BUY 2 each lime, loose"]
}

test "a check-off follows an item that's renamed back" {
  var home = after(["WANT 2 each lime", "RENAME lime: lme", "RENAME lme: lime"])
  home.tell(["ann> GOT a1 1 each lime", "bob> GOT b1 1 each lme"])
  expect home.list().is_empty()
}

test "once another item has taken an old name, its check-offs are its own" {
  var home = after(["WANT 2 each milk", "START s1", "BACK b1", "RENAME milk: oat milk"])
  home.tell(
    if each(true, false) {
      ["WANT 1 each milk", "PING"]
    } else {
      ["WANT 1 each mlk", "RENAME mlk: milk"]
    }
  )
  home.tell(["UNWANT milk", "ann> GOT a1 1 each milk"])
  expect home.list() == ["BUY 2 each oat milk, loose", "SPARE 1 each milk, ann"]
}

test "a check-off from someone who is out takes an old name, even if it's then undone" {
  var home = after(["WANT 1 l milk", "RENAME milk: oat milk"])
  expect home.send("UNWANT milk") == "ERR missing"
  home.tell(["ann> START s", "ann> GOT a 1 l milk", "ann> UNDO a", "bob> GOT b 1 l milk"])
  expect home.list() == ["BUY 1000 ml oat milk, loose", "SPARE 1000 ml milk, bob"]
}

test "an item that was never listed under an old name doesn't take its check-offs" {
  var home = after(["WANT 1 l milk", "START s1", "BACK b1", "RENAME milk: oat milk"])
  home.tell(["SAVE 1 cocoa: 1 cup milk", "RENAME milk: cream", "ann> GOT a1 1 l milk"])
  expect home.list().is_empty()
}

test "a late check-off of an item that's gone doesn't cover one that took its last name" {
  var home =
    after(["WANT 2 each lme", "WANT 2 each lemon", "START s1", "BACK b1", "RENAME lme: citrus"])
  home.tell(["UNWANT citrus", "RENAME lemon: citrus", "ann> GOT a1 2 each lme"])
  expect home.list() == ["BUY 2 each citrus, loose", "SPARE 2 each lme, ann"]
}

test "next week, a check-off of the old name is another item" {
  var home = after(["WANT 2 each milk", "RENAME milk: oat milk", "ann> START s1"])
  home.tell([each("ann> DONE", "ann> FORCE DONE"), "ann> GOT a1 1 each milk"])
  expect home.list() == ["BUY 2 each oat milk, loose", "SPARE 1 each milk, ann"]
}

test "an old name outlasts a DONE that ends no trip" {
  home = after(["WANT 2 each lme", "RENAME lme: lime", "DONE", "bob> GOT b1 2 each lme"])
  expect home.list().is_empty()
}

test "an old name outlasts a trip that's forced to end while someone is out" {
  var home = after(["WANT 2 each lme", "RENAME lme: lime", "bob> START s1", "FORCE DONE"])
  home.tell(["ann> START s1", "bob> GOT b1 2 each lme"])
  expect home.list().is_empty()
}
