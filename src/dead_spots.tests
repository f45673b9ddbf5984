// Draws what a bad signal can do to a trip. These tests go by what the household needs, and not by
// how the server or the model works it out.
import ./household { after, Household }

type Person = ann | bob | cook
type Number = Int where 1 <= it <= 6

// ## Lost replies

type Request =
  | recipe(Number)
  | have(Number)
  | undo(id: Number)
  | got(Number)
  | start
  | back
  | done
  | force_done
  | plan(servings: Number)
  | cooked

fn Request.has_id(self) -> Bool { self is not :recipe(_) | :have(_) | :undo(_) | :plan(_) }

fn Request.line(self, id: Int) -> Text {
  match self {
    :recipe(number) => "RECIPE omelet: {number} each egg"
    :have(number) => "HAVE {number} each egg"
    :undo(earlier) => "UNDO {earlier}"
    :got(number) => "GOT {id} {number} each egg"
    :start => "START {id}"
    :back => "BACK {id}"
    :done => "DONE {id}"
    :force_done => "FORCE DONE {id}"
    :plan(servings) => "PLAN lunch: {servings} omelet"
    :cooked => "COOKED {id} lunch"
  }
}

// The two homes get the same requests. After each, one also gets again all that had an id.
test "a request with an id counts once, however often it's sent" (
  requests: List<(Person, Request)>,
) {
  set_time_limit(120s)
  var calm = after(["SAVE 1 omelet: 2 each egg"]), noisy = copy calm
  var carried_out = List<Text>(), out = Set<Person>()
  for id, (person, request) in requests {
    line = "{person.name}> {request.line(id)}"
    meals = calm.send("MEALS")
    check_offs = calm.send("SHOW egg").count("GOT ")
    reply = calm.send(line)
    expect noisy.send(line) == reply
    if request == :start { out.add(person) }
    if request == :back { out.swap_remove(person) }
    if request == :done and out.any(other => other != person) {
      expect reply.starts_with("ERR still_out ")
    } else if request == :cooked and meals == "OK 0" {
      expect reply == "ERR missing"
    } else if request == :cooked and meals.contains("lacks") and check_offs > 0 {
      expect reply == "ERR in_cart egg"
    } else if request == :cooked and meals.contains("lacks") and out.any(other => other != person) {
      expect reply.starts_with("ERR still_out ")
    } else if request is :got(_) and check_offs == 200 {
      expect reply == "ERR full"
    } else if request.has_id() {
      expect reply == "OK"
      carried_out.push(line)
      if request is :done | :force_done { out = Set() }
    }

    for earlier in carried_out { expect noisy.send(earlier) == "OK repeat" }
    expect Person.all.all(other => noisy.state.out.has(other.name) == out.has(other))
    expect noisy.list() == calm.list()
    expect noisy.send("SHOW egg") == calm.send("SHOW egg")
  }
}

// ## Old names

// The two homes get the same requests, but one tries to rename its eggs before each. Someone who
// is out checks them off by the name that they had when they set out. Anyone else may use any name
// that they've had since a trip last ended with nobody else out.
test "however often an item is renamed, we need and have just as much of it" (
  requests: List<(Person, Request, u8)>,
) {
  var calm = after(["SAVE 1 omelet: 2 each egg", "WANT 1 g tea"]), restless = copy calm
  var name = "egg", seen: List<Text> = ["egg"], out = Map<Person, Text>()
  for id, (person, request, pick) in requests {
    renamed = restless.send("RENAME {name}: egg {id}")
    if out.is_empty() {
      expect renamed == "OK"
      name = "egg {id}"
      seen.push(name)
    } else {
      expect renamed == "ERR still_out {out.keys().map(who => who.name).sorted().join(", ")}"
    }

    line = "{person.name}> {request.line(id)}"
    sent_as = if request is :got(_) {
      copy (out.get(person) else seen[Int(pick) % seen.size])
    } else {
      name
    }

    was_shopping = calm.state.is_shopping
    reply = calm.send(line)
    expect restless.send(line.replace("egg", sent_as)) == reply.replace("egg", name)
    if request == :start { out[person] = name }
    if request == :back { _ = out.swap_remove(person) }
    if request is :done | :force_done and reply == "OK" and was_shopping {
      if out.all((who, _) => who == person) { seen = [name] }
      out = Map()
    }

    expect restless.list() == calm.list().map(listed => listed.replace("egg", name))
    for query in ["SHOW egg", "SHOW tea", "PANTRY", "MEALS", "RECIPES", "BOOK omelet"] {
      expect restless.send(query.replace("egg", name)) == calm.send(query).replace("egg", name)
    }
  }
}

// ## Late reports

// Ann has bought some eggs, and her phone sends what it has kept. Before any of its reports, the
// cook may say that lunch is cooked, and that's sent again after DONE.
test "however late a check-off comes, the food that we ate isn't left in the pantry" (
  at_home: Number,
  bought: [Number; 2],
  eaten: Number,
  is_cooked_before: [Bool; 4],
) {
  var home = after(["HAVE {at_home - 1} each egg", "SAVE 1 omelet: 1 each egg"])
  home.tell(["PLAN lunch: {eaten} omelet", "ann> START s"])
  reports: List<Text> = [
    "GOT a {bought[0]} each egg",
    "GOT b {bought[1]} each egg",
    "BACK k",
    "DONE d",
  ]
  for at, report in reports {
    if is_cooked_before[at] { _ = home.send("COOKED c lunch") }
    home.tell(["ann> {report}"])
  }

  expect home.send("COOKED c lunch").starts_with("OK")
  left = at_home - 1 + bought.sum() - eaten
  expect home.send("PANTRY") == if left > 0 { "OK 1\nHAVE {left} each egg" } else { "OK 0" }
}

type Event = next_report(from: Person) | done(by: Person, has_id: Bool)

// Ann and Bob have each taken all that was listed. Their phones send what they've kept in order,
// but at any time, and anyone may try to end the trip meanwhile.
test "however late the reports come, a trip can't end until its double has been shown" (
  count: Number,
  events: List<Event>,
) {
  var home = after(["WANT {count} each lime"]), kept = Map<Person, List<Text>>()
  kept[:cook] = []
  for person in [Person.ann, Person.bob] {
    home.tell(["{person.name}> START s"])
    kept[person] = List.filled_by(count, i => "GOT g{i} 1 each lime") + ["BACK b"]
  }

  for id, event in events + [:done(:ann, true), :done(:bob, true)] {
    match event {
      :next_report(person) => if not kept[person].is_empty() {
        home.tell(["{person.name}> {kept[person].remove(0)}"])
      }
      :done(person, has_id) => {
        for report in replace(edit kept[person], []) { home.tell(["{person.name}> {report}"]) }
        list = home.list()
        reply = home.send("{person.name}> DONE {if has_id { "{id}" } else { "" }}")
        if reply == "OK" {
          expect list == ["DOUBLE {count} each lime, ann, bob"]
          return
        }

        late = Person.all.filter(other => not kept[other].is_empty())
        expect reply == "ERR still_out {late.map(other => other.name).join(", ")}"
        expect home.list() == list
      }
    }
  }

  panic("the trip didn't end, though everyone had reported")
}

// ## Putting a double back

// What README.md's steps have Bob send after his BACK, to keep just part of his check-off. The
// first list arrives while he has a signal, and the second may come at any time.
fn steps_to_keep(liters: Int) -> (List<Text>, List<Text>) {
  (["bob> START s2"], ["bob> UNDO b1", "bob> GOT b2 {liters} l milk", "bob> BACK k2"])
}

// Ann has bought `extra` of the liters that we need, and Bob all of them. Both are back.
fn home_with_double(needed: Int, extra: Int) -> Household {
  var home = after(["PACK 1 l milk", "WANT {needed} l milk", "ann> START s", "bob> START s"])
  home.tell([
    "ann> GOT a1 {extra} l milk",
    "bob> GOT b1 {needed} l milk",
    "ann> BACK k",
    "bob> BACK k",
  ])
  expect home.list() == ["DOUBLE {extra} l milk, ann, bob"]
  home
}

test "a double that's put back after BACK is on next week's list" {
  var home = home_with_double(2, 1)
  (first, late) = steps_to_keep(1)
  for line in first { home.tell([line]) }
  expect home.send("DONE d") == "ERR still_out bob"
  for line in late + ["DONE d", "WANT 2 l milk"] { home.tell([line]) }
  expect home.list() == ["BUY 2 l milk, 2 x 1 l"]
}

test "wherever DONE falls among those steps, the pantry doesn't get what was put back" (
  kept: Number,
  extra: Number,
  is_done_before: [Bool; 3],
) {
  var home = home_with_double(kept + extra, extra)
  (first, late) = steps_to_keep(kept)
  for line in first { home.tell([line]) }
  for at, line in late {
    if is_done_before[at] { _ = home.send("DONE d") }
    _ = home.send(line)
  }

  home.tell(["DONE d"])
  expect home.send("SHOW milk") == "OK 1\nPACK 1 l milk"
}

test "README.md's steps for a late UNDO put the pantry right" {
  var home = home_with_double(2, 1)
  home.tell(
    if each(true, false) { ["DONE d", "bob> START s2"] } else { ["bob> START s2", "FORCE DONE d"] }
  )
  expect home.send("bob> UNDO b1") == "ERR trip_over"
  if each(true, false) { home.tell(["bob> GOT b2 1 l milk", "bob> UNDO b2"]) }

  home.tell(["bob> HAVE 0 l milk", "bob> BACK k2", "DONE d2", "WANT 2 l milk"])
  expect home.list() == ["BUY 2 l milk, 2 x 1 l"]
}
