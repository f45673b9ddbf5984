import ./household { after }
import ./numbers
import ./quantity { Unit }

// ## Recipes

test "ingredients add up across recipes and units" {
  home = after([
    "RECIPE chili: 500 g beef, 2 each onion, 1 each onion",
    "recipe Burgers: 1 kg Beef, 1 each onion",
  ])
  expect home.list() == ["BUY 1500 g beef, loose", "BUY 4 each onion, loose"]
}

test "a total is rounded up once, and not for each recipe" {
  expect after(["RECIPE a: 8 oz beef", "RECIPE b: 4 oz beef, 4 oz beef"]).list()
    == ["BUY 454 g beef, loose"]
}

test "fractions add up exactly" {
  expect after(["RECIPE a: 1/3 each lime, 1/3 each lime", "RECIPE b: 1 1/3 each lime"]).list()
    == ["BUY 2 each lime, loose"]
}

test "weights, volumes and counts stay apart" {
  expect after(["RECIPE a: 1 cup corn, 2 each corn", "RECIPE b: 100 g corn"]).list()
    == ["BUY 100 g corn, loose", "BUY 237 ml corn, loose", "BUY 2 each corn, loose"]
}

test "a recipe that's sent again replaces the old one" {
  home = after(["RECIPE a: 1 g salt, 2 g tea", "RECIPE b: 10 g salt", "RECIPE a: 3 g salt"])
  expect home.list() == ["BUY 13 g salt, loose"]
}

test "dropping a recipe removes exactly its share" {
  var home = after(["RECIPE a: 1 lb beef, 1 each egg", "RECIPE b: 100 g beef, 2 each egg"])
  list = home.list()
  home.tell(["RECIPE c: 1 lb beef, 1/3 each egg, 1 g salt, 1 oz beef", "DROP C"])
  expect home.list() == list

  home.tell(["DROP a"])
  expect home.list() == ["BUY 100 g beef, loose", "BUY 2 each egg, loose"]
  home.tell(["DROP b"])
  expect home.state.items.size() == 0
}

// ## WANTs

test "each person has one WANT for an item, which adds to the recipes" {
  var home = after([
    "RECIPE ann: 1 l milk",
    "ann> WANT 500 ml milk",
    "ann> WANT 200 ml milk",
    "bob> WANT 30 ml milk",
  ])
  expect home.list() == ["BUY 1230 ml milk, loose"]
  expect home.send("cook> UNWANT milk") == "ERR missing"
  home.tell(["DROP ann"])
  expect home.list() == ["BUY 230 ml milk, loose"]
  home.tell(["ann> UNWANT milk"])
  expect home.list() == ["BUY 30 ml milk, loose"]
}

// ## The pantry and packages

test "the pantry is subtracted before rounding up to packages" {
  var home = after(["PACK 1 kg flour", "RECIPE bread: 700 g flour", "RECIPE pie: 600 g flour"])
  expect home.list() == ["BUY 2 kg flour, 2 x 1 kg"]
  home.tell(["HAVE 299 g flour"])
  expect home.list() == ["BUY 2 kg flour, 2 x 1 kg"]
  home.tell(["HAVE 300 g flour"])
  expect home.list() == ["BUY 1 kg flour, 1 x 1 kg"]
  home.tell(["HAVE 5 lb flour"])
  expect home.list().is_empty()
  home.tell(["HAVE 0 g flour", "PACK none flour"])
  expect home.list() == ["BUY 1300 g flour, loose"]
}

test "an exact fit takes no extra package" {
  home = after(["PACK 1/3 cup cream", "RECIPE a: 15 tbsp cream, 3 tsp cream"])
  expect home.list() == ["BUY 1 cup cream, 3 x 1/3 cup"]
}

test "a weight in the pantry or on a package says nothing about a volume" {
  home = after(["PACK 1 kg rice", "HAVE 5 kg rice", "RECIPE a: 1 cup rice"])
  expect home.list() == ["BUY 237 ml rice, loose"]
}

// ## Conversions

test "a conversion joins two measures of one item, for as long as it's there" {
  var home = after(["RECIPE a: 2 cup flour, 100 g flour, 1 cup sugar, 100 g sugar"])
  apart = home.list()
  home.tell(["CONVERT 1 cup = 120 g flour"])
  expect home.list()
    == ["BUY 340 g flour, loose", "BUY 100 g sugar, loose", "BUY 237 ml sugar, loose"]
  home.tell(["CONVERT none flour"])
  expect home.list() == apart
}

test "a conversion covers the pantry, and works in both directions to reach the package" {
  home = after([
    "CONVERT {each("1 cup = 120 g", "120 g=1 cup")} flour",
    "PACK 1/4 cup flour",
    "RECIPE a: 1 cup flour, 90 g flour",
    "HAVE 30 g flour",
  ])
  expect home.list() == ["BUY 1.5 cup flour, 6 x 0.25 cup"]
}

test "a measure that the conversion doesn't mention stays apart" {
  home = after(["CONVERT 150 g = 1 each onion", "RECIPE a: 1 each onion, 200 g onion, 1 l onion"])
  expect home.list() == ["BUY 1000 ml onion, loose", "BUY 3 each onion, loose"]
}

test "the largest amounts and the steepest conversions don't overflow" {
  hundred = List.filled(100, "1000 l x").join(", ")
  var home = after(["RECIPE a: {hundred}", "RECIPE b: {hundred}", "CONVERT 1000 l = 1000 kg x"])
  expect home.list() == ["BUY 200000000 g x, loose"]
  home.tell(["CONVERT 1/6000 ml = 1000 kg x", "PACK 1/6000 g x"])
  expect home.list() == ["BUY 1200000000000000000 g x, 7200000000000000000000 x 1/6000 g"]
}

// ## Aisles

test "the list goes by aisle and then by name, and ends with what has no aisle" {
  var home = after([
    "RECIPE a: 1 g tea, 1 g salt, 1 g anise, 1 g basil, 1 g yeast",
    "AISLE 10 basil",
    "AISLE 9 tea",
    "AISLE 9 salt",
    "AISLE 0 yeast",
  ])
  expect home.list() == [
    "BUY 1 g yeast, loose, aisle 0",
    "BUY 1 g salt, loose, aisle 9",
    "BUY 1 g tea, loose, aisle 9",
    "BUY 1 g basil, loose, aisle 10",
    "BUY 1 g anise, loose",
  ]

  home.tell(["DROP a", "AISLE none yeast", "RECIPE b: 1 g yeast, 1 g basil"])
  expect home.list() == ["BUY 1 g basil, loose, aisle 10", "BUY 1 g yeast, loose"]
}

// ## Check-offs

test "a check-off covers only what the shopper saw, whether it comes before or after an increase" {
  var home = after(["PACK 1 l milk", "RECIPE a: 1500 ml milk"])
  expect home.list() == ["BUY 2 l milk, 2 x 1 l"]
  (got, more) = ("ann> GOT 1 2 l milk", "RECIPE b: 1 l milk")
  home.tell(if each(true, false) { [got, more] } else { [more, got] })
  expect home.to_buy() == ["BUY 1 l milk, 1 x 1 l"]
}

test "the rest of an opened package covers a small increase" {
  home = after(["PACK 1 l milk", "WANT 1 cup milk", "ann> GOT 1 1 l milk", "WANT 1 quart milk"])
  expect home.list().is_empty()
}

test "a late check-off keeps its amount when the package has changed" {
  home = after(["PACK 6 each egg", "WANT 8 each egg", "PACK 4 each egg", "ann> GOT 1 6 each egg"])
  expect home.to_buy() == ["BUY 4 each egg, 1 x 4 each"]
}

test "a check-off that's sent again counts once, and each person has their own ids" {
  var home = after(["WANT 9 each egg", "ann> GOT a 2 each egg"])
  expect home.send("ann> GOT a 2 each egg") == "OK repeat"
  expect home.send("ann> GOT a 3 each egg") == "ERR id_in_use"
  expect home.send("ann> GOT a 2 each lime") == "ERR id_in_use"
  expect home.to_buy() == ["BUY 7 each egg, loose"]
  home.tell(["bob> GOT a 2 each egg", "ann> GOT A 2 each egg"])
  expect home.to_buy() == ["BUY 3 each egg, loose"]
}

type SmallParts = Int where 1 <= it <= 10 * numbers.one
data Amount { parts: SmallParts, unit: Unit }

fn Amount.words(self) -> Text { "{numbers.text_of(@parts)} {@unit.name}" }

test "checking off just what the list shows empties it" (needs: [Amount; 3], package: Amount?) {
  var home = after(["RECIPE a: " + needs.map(need => "{need.words()} 1/2 fat milk").join(", ")])
  if package is some(size) { home.tell(["PACK {size.words()} 1/2 fat milk"]) }

  for id, line in home.list() {
    home.tell(["GOT {id} {line.trim_prefix("BUY ").cut(',').0}"])
  }

  expect home.list().is_empty()
}

// ## Double purchases

test "a double purchase is shown until one shopper puts theirs back" {
  var home =
    after(["PACK 1 l milk", "WANT 1.2 l milk", "bob> GOT 1 2 l milk", "ann> GOT 1 2 l milk"])
  expect home.list() == ["DOUBLE 2 l milk, ann, bob"]
  expect home.send("cook> UNDO 1") == "ERR missing"

  home.tell(["bob> UNDO 1", "bob> UNDO 1"])
  expect home.send("bob> GOT 1 2 l milk") == "OK repeat"
  expect home.list().is_empty()
  home.tell(["ann> UNDO 1"])
  expect home.list() == ["BUY 2 l milk, 2 x 1 l"]
}

test "a second purchase goes toward what has been added since" {
  var home = after(["WANT 2 each lime", "ann> GOT 1 2 each lime", "bob> GOT 1 2 each lime"])
  home.tell(["RECIPE pie: 1 each lime"])
  expect home.list() == ["DOUBLE 1 each lime, ann, bob"]
  home.tell(["RECIPE pie: 2 each lime"])
  expect home.list().is_empty()
}

test "a late double is found, whatever has changed since its shopper looked" {
  var home = after(["PACK 1 l milk", "RECIPE a: 1.5 l milk", "ann> GOT 1 2 l milk"])
  (change, notice) = each(
    ("RECIPE b: 1 l milk", "DOUBLE 1 l milk, ann, bob"),
    ("DROP a", "DOUBLE 4 l milk, ann, bob"),
    ("HAVE 1 l milk", "DOUBLE 3 l milk, ann, bob"),
    ("PACK 1 quart milk", "DOUBLE 2 quart milk, ann, bob"),
    ("cook> GOT 1 1 l milk", "DOUBLE 3 l milk, ann, bob, cook"),
    ("DONE", "SPARE 2 l milk, bob"),
  )
  home.tell([change, "bob> GOT 1 2 l milk"])
  expect home.list() == [notice]
}

test "a double is found when one shopper sends DONE before the other has reported" {
  var home = after(["PACK 1 l milk", "WANT 1 l milk", "ann> START s1", "bob> START s1"])
  home.tell(["ann> GOT a1 1 l milk"])
  expect home.send("DONE") == "ERR still_out ann, bob"
  expect home.send("ann> DONE d1") == "ERR still_out bob"
  home.tell(["bob> GOT b1 1 l milk", "bob> BACK b2"])
  expect home.list() == ["DOUBLE 1 l milk, ann, bob"]

  home.tell(["ann> DONE d1"])
  expect home.list().is_empty()
  expect home.send("PANTRY") == "OK 1\nHAVE 1000 ml milk"
}

test "a double is found when the package has grown since the shoppers looked" {
  var home = after(["PACK 6 each egg", "WANT 6 each egg", "ann> GOT 1 6 each egg"])
  (got, larger) = ("bob> GOT 1 6 each egg", "PACK 12 each egg")
  home.tell(if each(true, false) { [got, larger] } else { [larger, got] })
  expect home.list() == ["DOUBLE 6 each egg, ann, bob"]
}

test "a larger package can hide a double, whose leftovers still reach the pantry" {
  var home = after(["PACK 6 each egg", "WANT 18 each egg"])
  home.tell(["ann> GOT a 12 each egg", "bob> GOT b 12 each egg"])
  expect home.list() == ["DOUBLE 6 each egg, ann, bob"]
  home.tell(["PACK 12 each egg"])
  expect home.list().is_empty()
  home.tell(["DONE d"])
  expect home.send("PANTRY") == "OK 1\nHAVE 6 each egg"
}

test "a purchase that's smaller than the package is still pointed out if it isn't needed" {
  var home = after(["PACK 1 l milk", "WANT 900 ml milk", "ann> GOT 1 1 quart milk"])
  home.tell(["bob> GOT 1 1 quart milk"])
  expect home.list() == ["DOUBLE 1 quart milk, ann, bob"]
  home.tell(["bob> UNDO 1", "UNWANT milk"])
  expect home.list() == ["SPARE 1 quart milk, ann"]
}

test "too much is only pointed out once a whole check-off or package could go back" {
  var home =
    after(["PACK 1 l milk", "WANT 1.2 l milk", "ann> GOT 1 1 l milk", "bob> GOT 1 0.5 l milk"])
  expect home.list().is_empty()
  home.tell(["WANT 1 l milk"])
  expect home.list() == ["DOUBLE 0.5 l milk, ann, bob"]
  home.tell(["bob> GOT 2 0.5 l milk"])
  expect home.list() == ["DOUBLE 1 l milk, ann, bob"]
}

test "a late check-off of something that's no longer needed is spare, and not a double" {
  home =
    after(["RECIPE a: 2 each lime", "DROP a", "ann> GOT 1 1 each lime", "ann> GOT 2 1 each lime"])
  expect home.list() == ["SPARE 2 each lime, ann"]
}

test "what's in the pantry is never spare" {
  expect after(["HAVE 9 each lime", "WANT 1 each lime", "ann> GOT 1 2 each lime"]).list()
    == ["SPARE 2 each lime, ann"]
}

test "a weight and a volume are only a double if there's a conversion" {
  var home = after(["WANT 100 g rice", "ann> GOT 1 100 g rice", "bob> GOT 1 100 ml rice"])
  expect home.list() == ["SPARE 100 ml rice, bob"]
  home.tell(["CONVERT 100 ml = 80 g rice"])
  expect home.list() == ["DOUBLE 80 g rice, ann, bob"]
}

// ## Extras

test "what a check-off didn't cover is an extra, until it's bought" {
  var home = after(["WANT 2 each lime", "RECIPE pie: 3 each lime"])
  expect home.list() == ["BUY 5 each lime, loose"]
  home.tell(["ann> GOT 1 2 each lime"])
  expect home.list() == ["BUY 3 each lime, loose", "EXTRA 3 each lime"]
  home.tell(["bob> GOT 1 3 each lime"])
  expect home.list().is_empty()
}

test "once a trip has begun, whatever is added to the list is an extra" {
  var home = after([
    "PACK 1 kg rice",
    "HAVE 5 g tea",
    "RECIPE a: 1 each lime, 1500 g rice, 5 g tea",
    "ann> GOT 1 1 each lime",
    "RECIPE a: 1 each lime, 2000 g rice, 5 g tea",
  ])
  expect home.list() == ["BUY 2 kg rice, 2 x 1 kg"]

  home.tell(["RECIPE b: 1 g rice, 2 each egg", "HAVE 0 g tea"])
  expect home.list()[3..] == ["EXTRA 2 each egg", "EXTRA 1 kg rice", "EXTRA 5 g tea"]
  home.tell(["DROP b", "HAVE 5 g tea"])
  expect home.list() == ["BUY 2 kg rice, 2 x 1 kg"]
}

test "what's added after the first shopper sets out is an extra, before any check-off arrives" {
  var home = after([
    "RECIPE tea: 1 each lemon",
    "ann> START s1",
    "RECIPE salsa: 1 each lime",
    "bob> START s1",
  ])
  expect home.list() == ["BUY 1 each lemon, loose", "BUY 1 each lime, loose", "EXTRA 1 each lime"]
  home.tell(["ann> GOT a1 1 each lemon"])
  expect home.list() == ["BUY 1 each lime, loose", "EXTRA 1 each lime"]
}

test "a START that's sent again after its trip doesn't begin another" {
  var home = after(["ann> START s1", "ann> DONE"])
  expect home.send("ann> START s1") == "OK repeat"
  home.tell(["WANT 1 each lime"])
  expect home.list() == ["BUY 1 each lime, loose"]
}

test "what a corrected conversion adds during a trip is an extra" {
  var home = after([
    "CONVERT 1 cup = 120 g flour",
    "HAVE 250 g flour",
    "RECIPE a: 2 cup flour, 1 each egg",
    "ann> GOT 1 1 each egg",
  ])
  expect home.list().is_empty()

  home.tell(["CONVERT 1 cup = 150 g flour"])
  expect home.list() == ["BUY 50 g flour, loose", "EXTRA 50 g flour"]
  home.tell(["CONVERT none flour"])
  expect home.list() == ["BUY 474 ml flour, loose", "EXTRA 474 ml flour"]
  home.tell(["DONE", "ann> GOT 2 1 each egg"])
  expect home.list() == ["BUY 474 ml flour, loose", "SPARE 1 each egg, ann"]
}

test "correcting a conversion that was first given during the trip makes no extra" {
  var home = after(["PACK 1 kg flour", "WANT 10 cup flour", "ann> START s"])
  home.tell(["CONVERT 1 cup = 12 g flour"])
  expect home.list() == ["BUY 1 kg flour, 1 x 1 kg"]
  home.tell(["CONVERT 1 cup = 120 g flour"])
  expect home.list() == ["BUY 2 kg flour, 2 x 1 kg"]
  home.tell(["ann> GOT a1 1 kg flour"])
  expect home.list() == ["BUY 1 kg flour, 1 x 1 kg", "EXTRA 1 kg flour"]
}

// ## Who is out

test "a BACK that's sent again doesn't bring back someone who has set out since" {
  var home = after(["ann> START s1", "ann> BACK b1", "ann> START s2"])
  expect home.send("ann> BACK b1") == "OK repeat"
  expect home.send("DONE") == "ERR still_out ann"
  home.tell(["ann> DONE", "DONE"])
}

test "a person's requests share one stock of ids" {
  var home = after(["ann> GOT a1 1 each egg", "ann> START s1"])
  for line in ["START a1", "BACK s1", "DONE s1", "GOT s1 1 each egg"] {
    expect home.send("ann> {line}") == "ERR id_in_use"
  }

  expect home.send("ann> UNDO s1") == "ERR missing"
  expect home.send("ann> START") == "ERR bad_id"
  home.tell(["bob> BACK s1"])
  expect home.send("bob> DONE") == "ERR still_out ann"
  expect home.list() == ["SPARE 1 each egg, ann"]

  home.tell(["ann> DONE d1"])
  for id in ["s1", "d1"] { expect home.send("ann> UNDO {id}") == "ERR missing" }
}

test "BACK neither begins nor ends a trip" {
  var home = after(["ann> BACK b1", "WANT 1 each lime"])
  expect home.list() == ["BUY 1 each lime, loose"]
  home.tell(["ann> START s1", "WANT 2 each lime", "ann> BACK b2"])
  expect home.list() == ["BUY 2 each lime, loose", "EXTRA 1 each lime"]
}

test "those who are out are named once each, in order, and check-offs don't change who is" {
  var home = after(["cook> START 1", "bob> START 1", "bob> START 2"])
  home.tell(["ann> GOT 1 1 g tea", "bob> GOT 3 1 g tea", "bob> UNDO 3"])
  expect home.send("dee> DONE") == "ERR still_out bob, cook"
  home.tell(["bob> BACK 4", "bob> GOT 5 1 g tea"])
  expect home.send("dee> DONE") == "ERR still_out cook"
}

test "FORCE DONE ends the trip whoever is out, and then nobody is" {
  var home = after(["ann> START s1", "bob> START s1", "ann> GOT a1 1 each egg"])
  home.tell([each("FORCE DONE", "force  done d1")])
  expect home.send("PANTRY") == "OK 1\nHAVE 1 each egg"
  home.tell(["DONE"])
}

test "forcing a DONE makes it a different request" {
  var home = after(["DONE d1", "FORCE DONE d2", "bob> START s1"])
  expect home.send("FORCE DONE d1") == "ERR id_in_use"
  expect home.send("DONE d2") == "ERR id_in_use"
  expect home.send("FORCE DONE d2") == "OK repeat"
  expect home.send("DONE") == "ERR still_out bob"
}

// ## Finishing a trip

test "after a trip, only the leftovers count toward next week" {
  var home = after([
    "PACK 1 kg flour",
    "CONVERT 1 cup = 120 g flour",
    "HAVE 1 cup flour",
    "RECIPE bread: 6 cup flour",
    "ann> WANT 2 l milk",
    "ann> GOT 1 1 kg flour",
    "ann> GOT 2 2 l milk",
    "DONE",
  ])
  expect home.send("DROP bread") == "ERR missing"
  home.tell(["RECIPE pie: 400 g flour", "bob> WANT 2 l milk"])
  expect home.list() == ["BUY 2000 ml milk, loose"]
  home.tell(["WANT 1 g flour"])
  expect home.list()[0] == "BUY 1 kg flour, 1 x 1 kg"
}

test "a leftover that doesn't convert evenly still covers the rest of its package" {
  var home = after(["PACK 1 kg apple", "CONVERT 7 each = 1 kg apple"])
  counts: List<Int> = if each(true, false) { [3, 4] } else { List.filled(7, 1) }
  for trip, count in counts {
    home.tell(["WANT {count} each apple"])
    home.tell(["START s{trip}"])
    if trip == 0 { home.tell(["GOT 1 1 kg apple"]) }
    expect home.list().is_empty()
    home.tell(["DONE"])
  }

  expect home.send("PANTRY") == "OK 0"
  home.tell(["WANT 1/6000 g apple"])
  expect home.list() == ["BUY 1 kg apple, 1 x 1 kg"]
}

test "what wasn't bought stays on the list, and the notices go" {
  var home = after([
    "RECIPE pie: 5 each lime, 1 each egg",
    "ann> GOT 1 2 each lime",
    "ann> GOT 2 1 each egg",
    "bob> GOT 1 1 each egg",
  ])
  for trip in 0..2 {
    home.tell(["START s{trip}", "DONE"])
    expect home.list() == ["BUY 3 each lime, loose"]
  }

  home.tell(["DROP pie", "WANT 9 each lime", "WANT 9 each egg"])
  expect home.list() == ["BUY 8 each egg, loose", "BUY 7 each lime, loose"]
}

test "DONE uses up a recipe item by item, and dropping the rest gives nothing back" {
  var home = after(["HAVE 6 each egg", "RECIPE hash: 2 each egg, 1 lb beef", "START s", "DONE d"])
  expect home.list() == ["BUY 454 g beef, loose"]
  expect home.send("RECIPES") == "OK 1\nRECIPE hash"
  expect home.send("PANTRY") == "OK 1\nHAVE 4 each egg"

  home.tell(["DROP hash"])
  expect home.list().is_empty()
  expect home.send("PANTRY") == "OK 1\nHAVE 4 each egg"
}

test "a check-off still counts just once after its trip has ended" {
  var home = after(["WANT 2 each lime", "WANT 1 g tea", "ann> GOT 1 2 each lime", "DONE"])
  expect home.send("ann> GOT 1 2 each lime") == "OK repeat"
  expect home.send("ann> UNDO 1") == "ERR trip_over"
  expect home.list() == ["BUY 1 g tea, loose"]

  home.tell(["bob> GOT 1 2 each lime", "bob> GOT 2 1 g tea"])
  expect home.list() == ["SPARE 2 each lime, bob"]
}

test "a DONE that's sent again doesn't use up a recipe that came in between" {
  var home =
    after(["HAVE 6 each egg", "ann> START s1", "ann> DONE d1", "RECIPE omelet: 2 each egg"])
  home.tell(["ann> START s2"])
  expect home.send("ann> DONE d1") == "OK repeat"
  expect home.send("RECIPES") == "OK 1\nRECIPE omelet"
  expect home.send("PANTRY") == "OK 1\nHAVE 6 each egg"
}

test "a trip can't end with more than the pantry can count, and the refusal uses up no id" {
  var home = after(["CONVERT 1 ml = 1000 kg lead", "WANT 1 g lead", "GOT 1 1 l lead"])
  done = each("DONE", "DONE d1")
  expect home.send(done) == "ERR too_large"
  expect home.send("FORCE {done}") == "ERR too_large"
  home.tell(["UNDO 1", done])
}

// ## Rejections and limits

test "a rejected request is told why, and changes nothing" {
  var home = after(["RECIPE soup: 1 l stock"])
  list = home.list()
  for (line, reason) in [
    ("", "unknown_command"),
    ("EAT soup", "unknown_command"),
    ("PING me", "bad_syntax"),
    ("RECIPE soup", "bad_syntax"),
    ("RECIPE soup:", "bad_syntax"),
    ("RECIPE : 1 g salt", "bad_name"),
    ("RECIPE soup: 1 g salt, 2 g", "bad_name"),
    ("RECIPE soup: 1 g salt, some g tea", "bad_number"),
    ("RECIPE soup: 1 pinch salt", "bad_unit"),
    ("RECIPE soup: 1001 l stock", "too_large"),
    ("DROP stock", "missing"),
    ("RECIPE soup: 0 l stock", "bad_number"),
    ("PACK 0 l stock", "bad_number"),
    ("CONVERT 1 l = 3 cup stock", "same_measure"),
    ("CONVERT 0 l = 1 kg stock", "bad_number"),
    ("CONVERT 1 l stock = 1 kg stock", "bad_syntax"),
    ("CONVERT 1 l", "bad_syntax"),
    ("AISLE soups stock", "bad_number"),
    ("AISLE 10000 stock", "too_large"),
    ("GOT", "bad_id"),
    ("GOT é 1 l stock", "bad_id"),
    ("GOT 1 l stock", "bad_number"),
    ("GOT 1 0 l stock", "bad_number"),
    ("START", "bad_id"),
    ("BACK", "bad_id"),
    ("DONE é", "bad_id"),
    ("DONE d1 d2", "bad_id"),
    ("FORCE", "unknown_command"),
    ("FORCE DROP soup", "unknown_command"),
    ("FORCE DONE d1 d2", "bad_id"),
    ("PACK none", "bad_name"),
    ("HAVE 1 l stock, 1 g salt", "bad_name"),
  ] {
    expect home.send(line) == "ERR {reason}"
    expect home.list() == list
  }
}

test "any words at all get a reply" (command: u8, picks: List<u8>, junk: Text) {
  verbs = "RECIPE DROP WANT UNWANT HAVE PACK CONVERT AISLE GOT UNDO START BACK DONE FORCE SHOW "
    + "SAVE FORGET BOOK PLAN UNPLAN MEALS COOKED RENAME"
  commands = verbs.words().list()
  words = "0 1 1/3 0.5 9223372036854775807 g cup each none done x : , = {junk}".split(' ').list()
  rest = picks.map(pick => words[Int(pick) % words.size]).join(" ")
  var home = after([])
  reply = home.send("ann> {commands[Int(command) % commands.size]} {rest}")
  expect reply.starts_with("OK") or reply.starts_with("ERR ")
}

fn recipe_of_many(recipe: Str, count: Size) -> Text {
  "RECIPE {recipe}: " + List.filled_by(count, i => "1 g {recipe}{i}").join(", ")
}

test "a recipe has up to 100 ingredients, and a household up to 2,000 items" {
  var home = after([])
  expect home.send(recipe_of_many("a", 101)) == "ERR full"
  for i in 0..20 { home.tell([recipe_of_many("r{i}-", 100)]) }

  expect home.send("RECIPE b: 1 g r0-0, 1 g salt") == "ERR full"
  home.tell([recipe_of_many("r0-", 99), "RECIPE b: 1 g r0-0, 1 g salt", "SAVE 1 c: 1 g tea"])
  expect home.send("PLAN monday: 1 c") == "ERR full"
}

test "an item has up to 200 shares" {
  var home = after([])
  for i in 0..200 { home.tell(["RECIPE r{i}: 1 g salt"]) }

  expect home.send("RECIPE more: 1 g salt") == "ERR full"
  home.tell(["RECIPE r0: 2 g salt"])
  expect home.list() == ["BUY 201 g salt, loose"]
}

test "an item has up to 200 check-offs in a trip" {
  var home = after([])
  for i in 0..200 { home.tell(["GOT {i} 1000 kg salt"]) }

  expect home.send("GOT more 1 g salt") == "ERR full"
  expect home.send("GOT 0 1000 kg salt") == "OK repeat"
}
