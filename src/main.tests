// These tests run the real main on a simulated network, disk and clock.
import tasks
import server/scenarios { checkpoint, close, power_loss, send_sigterm, start, wait, write_bytes }
import ./household { after }
import ./listing

with scenarios

fn token_of(person: Str) -> Text { "{person}-0123456789abcdef" }

fn tokens_for(people: [Str]) -> Text {
  "TOKENS=" + people.map(person => "{person}:{token_of(person)}").join(",")
}

fn with_server(scenario: fn()) {
  tokens = tokens_for(["ann", "bob", "cook"])
  scenarios.run(main, settings: ["--listen", "127.0.0.1:8090", tokens], scenario)
}

// Sends text on the named connection, which stays open, and returns what arrives within a second.
fn send(phone: Str, text: Str) -> Text { write_bytes(phone, text, 1s).bytes().utf8_lossy() }

fn receive(phone: Str) -> Text { send(phone, "") }

// Opens a new connection that has this person's name, and returns the list that it's sent.
fn sign_in(person: Str) -> Text {
  reply = send(person, "HELLO {token_of(person)}\n")
  reply.strip_prefix("OK {person}\n") else panic("{person} couldn't sign in: {reply}")
}

// Signs in and sends these requests in one write, on a connection that's apart from any that the
// person has open. Returns all that arrives, including the reply to HELLO.
fn send_on_new_connection(person: Str, requests: Str) -> Text {
  send("new", "HELLO {token_of(person)}\n{requests}")
}

// Cuts the power, and then has these people, who were connected, sign in again.
fn restart(people: [Str] = [], changed_settings: [Text] = []) {
  for person in people { close(person) }
  power_loss()
  start(changed_settings)
  for person in people { _ = sign_in(person) }
}

test "a stranger can't read or change the list" {
  with_server(() => {
    (first_line, reason) = each(
      ("PING", "hello_first"),
      ("HELLO", "bad_token"),
      ("HELLO ann", "bad_token"),
      ("HELLO eve-0123456789abcdef", "bad_token"),
    )
    reply = write_bytes("eve", "{first_line}\nRECIPE cake: 1 kg sugar\n", 1s)
    expect reply.bytes() == "BYE {reason}\n"
    expect reply.is_closed()

    expect sign_in("ann") == "LIST 0\n"
  })
}

test "a stranger is sent the same, whatever is on the list and however it changes" {
  with_server(() => {
    _ = sign_in("cook")
    _ = send("cook", each("PING\n", "RECIPE cake: 1 kg sugar\nGOT 1 2 kg sugar\n"))
    (unfinished, reason) = each(("", "hello_first"), ("HELLO {token_of("ann")}", "bad_token"))
    expect send("eve", unfinished) == ""

    expect send("cook", "WANT 1 g tea\n").starts_with("OK\nLIST ")
    expect receive("eve") == ""
    expect send("eve", "x\nSHOW sugar\n") == "BYE {reason}\n"
  })
}

test "a confirmed recipe survives a power failure" {
  with_server(() => {
    _ = sign_in("cook")
    expect send("cook", "RECIPE soup: 1 l stock\n").starts_with("OK\n")
    restart()
    expect sign_in("ann") == "LIST 1\nBUY 1000 ml stock, loose, no aisle\n"
  })
}

test "lines may end with CR LF, and a name's case is folded" {
  with_server(() => {
    expect send("cook", "HELLO {token_of("cook")}\r\n") == "OK cook\nLIST 0\n"
    two = "LIST 1\nBUY 2 each weisswurst, loose, no aisle\n"
    expect send("cook", "WANT 2 each Weißwurst\r\n") == "OK\n{two}"
    expect send("ann", "HELLO {token_of("ann")}\r\n") == "OK ann\n{two}"
    expect send("ann", "WANT 1 each WEISSWURST\r\n")
      == "OK\nLIST 1\nBUY 3 each weisswurst, loose, no aisle\n"
  })
}

test "a line that's too long ends the connection" {
  with_server(() => {
    _ = sign_in("cook")
    reply = write_bytes("cook", "RECIPE {"x".repeat(20_000)}\n", 1s)
    expect reply.bytes() == "BYE too_long\n"
    expect reply.is_closed()
  })
}

test "every phone gets the list when it changes, and only then" {
  with_server(() => {
    for person in ["ann", "bob", "cook"] { expect sign_in(person) == "LIST 0\n" }
    wait(1h)

    list = "LIST 1\nBUY 2 each lime, loose, no aisle\n"
    expect send("cook", "RECIPE pie: 2 each lime\n") == "OK\n{list}"
    expect receive("ann") == list
    expect receive("bob") == list

    expect send("cook", "AISLE 3 tea\nDROP tea\nPING\n") == "OK\nERR missing\nOK\n"
    expect receive("ann") == ""
  })
}

test "a phone that stalls partway through a line still gets the list" {
  with_server(() => {
    for person in ["ann", "cook"] { _ = sign_in(person) }
    expect send("ann", "GOT 1 2 each li") == ""
    _ = send("cook", "WANT 2 each lime\n")
    expect receive("ann") == "LIST 1\nBUY 2 each lime, loose, no aisle\n"
    expect send("ann", "me\n") == "OK\nLIST 0\n"
  })
}

test "a backlog is answered in order, and followed by one list" {
  with_server(() => {
    _ = sign_in("ann")
    expect send("ann", "WANT 1 g tea\nSING\nWANT 2 g tea\n")
      == "OK\nERR unknown_command\nOK\nLIST 1\nBUY 2 g tea, loose, no aisle\n"
  })
}

test "a line that's cut off by a lost signal isn't run" {
  with_server(() => {
    _ = sign_in("ann")
    expect send("ann", "WANT 1 g tea") == ""
    close("ann")
    expect sign_in("ann") == "LIST 0\n"
  })
}

test "a phone that stops reading holds up nobody" {
  with_server(() => {
    for person in ["bob", "cook"] { _ = sign_in(person) }
    for round in 1..=10 {
      ingredients = List.filled_by(100, i => "{round} g {i} {"x".repeat(60)}").join(", ")
      expect send("cook", "RECIPE feast: {ingredients}\n")
        .starts_with("OK\nLIST 100\nBUY {round} g")
    }

    expect send("cook", "DROP feast\n") == "OK\nLIST 0\n"
    expect receive("bob").ends_with("LIST 0\n")
  })
}

test "a shutdown doesn't wait for an idle phone" {
  with_server(() => {
    _ = sign_in("ann")
    since = checkpoint()
    send_sigterm()
    expect since.exit_codes() == [0]
    expect checkpoint().at - since.at < 1000
  })
}

test "a check-off that comes on a phone's old and new connections at once counts once" {
  with_server(() => {
    _ = sign_in("cook")
    _ = send("cook", "WANT 9 each egg\n")
    replies = simulate(only: [], () => tasks.map(["old", "new"], phone => {
      send(phone, "HELLO {token_of("ann")}\nGOT 1 2 each egg\n")
    }))

    expect replies.map(reply => reply.lines()[1].trim()).sorted() == ["OK", "OK repeat"]
    expect sign_in("bob").lines()[1] == "BUY 7 each egg, loose, no aisle"
  })
}

// This runs many times, with a crash, a power loss, a full disk or a failed sync at each step.
test "whatever fails, a confirmed check-off is kept, and a resent one counts once" {
  with_server(() => {
    for person in ["cook", "ann"] { _ = sign_in(person) }
    _ = send("cook", "WANT 9 each egg\n")
    _ = receive("ann")
    first = simulate(() => send("ann", "GOT 1 2 each egg\n"))

    second = send_on_new_connection("ann", "GOT 1 2 each egg\n").lines()[1].trim()
    expect second == "OK repeat" or (second == "OK" and not first.starts_with("OK"))
    restart()
    expect sign_in("bob").lines()[1] == "BUY 7 each egg, loose, no aisle"
  })
}

test "when two shoppers check off the same thing at once, every phone is told" {
  with_server(() => {
    _ = sign_in("cook")
    _ = send("cook", "WANT 2 each lime\n")
    for person in ["ann", "bob"] { _ = sign_in(person) }

    seen = simulate(only: [], () => tasks.map(["ann", "bob"], phone => {
      send(phone, "GOT 1 2 each lime\n") + receive(phone)
    }))

    for text in seen + [receive("cook")] {
      expect text.ends_with("LIST 1\nDOUBLE 2 each lime, ann, bob\n")
    }
  })
}

test "a phone whose backlog ends the trip is sent its double, with every other phone off" {
  with_server(() => {
    for person in ["cook", "ann", "bob"] { _ = sign_in(person) }
    _ = send("cook", "PACK 1 l milk\nWANT 1 l milk\n")
    for person in ["ann", "bob"] { _ = send(person, "START s\n") }
    close("bob")
    _ = send("ann", "GOT a1 1 l milk\nBACK k\n")
    for person in ["ann", "cook"] { close(person) }

    expect sign_in("bob") == "LIST 0\n"
    expect send("bob", "GOT b1 1 l milk\nBACK k\nDONE d\n")
      == "OK\nOK\nLIST 1\nDOUBLE 1 l milk, ann, bob\nOK\nLIST 0\n"
    expect send("bob", "PANTRY\n") == "OK 1\nHAVE 1000 ml milk\n"
  })
}

test "a resent DONE isn't sent its trip's doubles again" {
  with_server(() => {
    for (person, request) in [
      ("cook", "WANT 2 each lime"),
      ("ann", "GOT a 2 each lime"),
      ("bob", "GOT b 2 each lime"),
    ] {
      _ = sign_in(person)
      expect send(person, "{request}\n").starts_with("OK\n")
    }

    expect send("bob", "DONE d\n") == "OK\nLIST 0\n"
    close("bob")
    expect send_on_new_connection("bob", "DONE d\n") == "OK bob\nOK repeat\nLIST 0\n"
  })
}

type Shopper = ann | bob
type Report = want | got | start | back | done | force_done | resend

fn Report.line(self, id: Int, last_line: Str) -> Text {
  match self {
    :want => "WANT {id} each lime"
    :got => "GOT {id} 2 each lime"
    :start => "START {id}"
    :back => "BACK {id}"
    :done => "DONE {id}"
    :force_done => "FORCE DONE"
    :resend => last_line
  }
}

// A household with no server says what each reply and each list is. This is about which lists a
// phone is sent, and where.
test "whatever its backlog, a phone that ends a trip has first been sent that trip's last list" (
  backlogs: [(Shopper, [Report; 5]); 4],
) {
  with_server(() => {
    var home = after([]), id = 0, last_line = "PING"
    for (shopper, reports) in backlogs {
      var shown = sign_in(shopper.name), backlog = "", expected = ""
      for report in reports {
        id += 1
        last_line = report.line(id, last_line)
        (list, was_shopping) = (listing.text_of(home.state), home.state.is_shopping)
        reply = home.send("{shopper.name}> {last_line}")
        if was_shopping and not home.state.is_shopping and list != shown {
          expected.add(list)
          shown = list
        }

        backlog.add("{last_line}\n")
        expected.add("{reply}\n")
      }

      current = listing.text_of(home.state)
      if current != shown { expected.add(current) }
      expect send(shopper.name, backlog) == expected
      close(shopper.name)
    }
  })
}

test "a double that races with DONE is sent to the phone that ends the trip, or is in the next" {
  with_server(() => {
    _ = sign_in("ann")
    _ = send("ann", "WANT 2 each lime\nGOT a1 2 each lime\n")
    for person in ["bob", "cook"] { _ = sign_in(person) }
    seen = simulate(only: [], () => tasks.map(["bob", "cook"], phone => {
      send(phone, if phone == "bob" { "GOT b1 2 each lime\n" } else { "DONE d\n" })
    }))

    was_in_trip = send_on_new_connection("ann", "") == "OK ann\nLIST 0\n"
    expect seen[1] + receive("cook")
      == if was_in_trip {
        "LIST 1\nDOUBLE 2 each lime, ann, bob\nOK\nLIST 0\n"
      } else {
        "OK\nLIST 1\nSPARE 2 each lime, bob\n"
      }
  })
}

test "a check-off that races with DONE is counted once, in one trip or the other" {
  with_server(() => {
    _ = sign_in("cook")
    _ = send("cook", "WANT 9 each egg\nSTART s1\n")
    _ = sign_in("ann")
    _ = simulate(only: [], () => tasks.map(["ann", "cook"], phone => {
      send(phone, if phone == "ann" { "GOT 1 2 each egg\n" } else { "DONE\n" })
    }))

    expect sign_in("bob").lines()[1] == "BUY 7 each egg, loose, no aisle"
    expect send("bob", "DONE\nPANTRY\n").starts_with("OK\nOK 1\nHAVE 2 each egg\n")
  })
}

test "a DONE is still a repeat after a restart, and while someone is out" {
  with_server(() => {
    for person in ["cook", "ann", "bob"] { _ = sign_in(person) }
    expect send("cook", "HAVE 6 each egg\n") == "OK\n"
    expect send("ann", "START s1\nDONE d1\n") == "OK\nOK\n"
    expect send("cook", "RECIPE omelet: 2 each egg\n") == "OK\n"
    expect send("bob", "START s1\n") == "OK\n"
    expect send("ann", "DONE d1\n") == "OK repeat\n"

    restart(["cook", "ann", "bob"])
    expect send("ann", "DONE d1\n") == "OK repeat\n"
    expect send("cook", "RECIPES\nPANTRY\n") == "OK 1\nRECIPE omelet\nOK 1\nHAVE 6 each egg\n"
  })
}

test "a second phone's DONE doesn't use up a new recipe, then or when it's sent again" {
  with_server(() => {
    for person in ["cook", "ann", "bob"] { _ = sign_in(person) }
    expect send("cook", "HAVE 6 each egg\n") == "OK\n"
    expect send("ann", "START s\nBACK b\n") == "OK\nOK\n"
    expect send("cook", "DONE d1\nRECIPE omelet: 2 each egg\n") == "OK\nOK\n"
    expect send("ann", "DONE d2\n") == "OK\n"
    expect send("bob", "FORCE DONE\n") == "OK\n"
    untouched = "OK 1\nRECIPE omelet\nOK 1\nHAVE 6 each egg\n"
    expect send("cook", "RECIPES\nPANTRY\n") == untouched

    restart(["cook", "ann", "bob"])
    expect send("ann", "START t\nDONE d2\n") == "OK\nOK repeat\n"
    expect send("cook", "RECIPES\nPANTRY\n") == untouched
    expect send("ann", "DONE d3\n") == "OK\n"
    expect send("cook", "RECIPES\nPANTRY\n") == "OK 0\nOK 1\nHAVE 4 each egg\n"
  })
}

test "when two phones send DONE at once, a recipe that follows either is left alone" {
  with_server(() => {
    for person in ["ann", "bob"] { _ = sign_in(person) }
    _ = send("ann", "HAVE 6 each egg\nWANT 1 each egg\nSTART s\nBACK b\n")
    replies = simulate(only: [], () => tasks.map(["ann", "bob"], phone => {
      send(phone, "DONE d\nRECIPE {phone}: 2 each egg\n")
    }))

    expect replies == ["OK\nOK\n", "OK\nOK\n"]
    expect send("ann", "RECIPES\nPANTRY\n")
      == "OK 2\nRECIPE ann\nRECIPE bob\nOK 1\nHAVE 5 each egg\n"
  })
}

test "a dead phone is still out after a restart, until someone forces the trip to end" {
  with_server(() => {
    for person in ["cook", "bob"] { _ = sign_in(person) }
    expect send("bob", "START s1\n") == "OK\n"

    restart(["cook", "bob"])
    expect send("cook", "DONE d1\n") == "ERR still_out bob\n"
    expect send("cook", "FORCE DONE d1\n") == "OK\n"
    expect send("bob", "START s1\n") == "OK repeat\n"
    expect send("cook", "WANT 1 each lime\n") == "OK\nLIST 1\nBUY 1 each lime, loose, no aisle\n"
    expect send("cook", "DONE\n") == "OK\n"
  })
}

test "being out belongs to a person, on any connection, and even once their token is gone" {
  with_server(() => {
    for person in ["ann", "bob"] {
      _ = sign_in(person)
      expect send(person, "START s\n") == "OK\n"
    }

    expect send_on_new_connection("ann", "BACK k\n") == "OK ann\nOK\nLIST 0\n"

    restart(changed_settings: [tokens_for(["ann", "cook"])])
    expect send("eve", "HELLO {token_of("bob")}\n") == "BYE bad_token\n"
    _ = sign_in("cook")
    expect send("cook", "DONE d\n") == "ERR still_out bob\n"
    expect send("cook", "FORCE DONE d\n") == "OK\n"
  })
}

test "someone whose name in TOKENS has changed is another person" {
  with_server(() => {
    _ = sign_in("ann")
    list = "LIST 2\nBUY 2 each lime, loose, no aisle\nEXTRA 2 each lime\n"
    expect send("ann", "WANT 3 each lime\nGOT a 1 each lime\n") == "OK\nOK\n{list}"

    restart(changed_settings: [tokens_for(["ann", "bob", "cook"]).replace("ann:", "Ann:")])
    expect send_on_new_connection("ann", "UNWANT lime\nUNDO a\nGOT a 1 each lime\n").lines() == [
      "OK Ann",
      "ERR missing",
      "ERR missing",
      "OK",
      "LIST 2",
      "BUY 1 each lime, loose, no aisle",
      "EXTRA 1 each lime",
    ]
  })
}

test "a START that races with DONE either holds it back or begins the next trip" {
  with_server(() => {
    for person in ["ann", "bob"] { _ = sign_in(person) }
    _ = send("ann", "START s1\nGOT a1 1 each egg\n")
    _ = receive("bob")
    replies = simulate(only: [], () => tasks.map(["ann", "bob"], phone => {
      send(phone, if phone == "ann" { "DONE d1\n" } else { "START s1\n" })
    }))

    list = sign_in("cook")
    if list == "LIST 0\n" {
      expect replies[0] == "OK\nLIST 0\n"
      expect send("cook", "DONE\n") == "ERR still_out bob\n"
    } else {
      expect replies[0] == "ERR still_out bob\n"
      expect list == "LIST 1\nSPARE 1 each egg, ann\n"
      expect send("cook", "DONE\n") == "ERR still_out ann, bob\n"
    }
  })
}

test "whatever fails, a shopper whose START was confirmed is still out" {
  with_server(() => {
    _ = sign_in("bob")
    reply = simulate(() => send("bob", "START s1\n"))

    restart()
    _ = sign_in("cook")
    done = send("cook", "DONE\n")
    again = send_on_new_connection("bob", "START s1\n").lines()[1].trim()
    if reply.starts_with("OK") or again != "OK" {
      expect done == "ERR still_out bob\n" and again == "OK repeat"
    } else {
      expect done == "OK\n"
    }
  })
}

test "whatever fails, a DONE with an id counts once" {
  with_server(() => {
    _ = sign_in("ann")
    _ = send("ann", "HAVE 6 each egg\nWANT 1 each egg\nSTART s1\n")
    first = simulate(() => send("ann", "DONE d1\n"))

    restart()
    _ = sign_in("cook")
    was_done = send("cook", "PANTRY\n") == "OK 1\nHAVE 5 each egg\n"
    expect was_done or not first.starts_with("OK")
    expect send("cook", "RECIPE omelet: 2 each egg\nSTART s2\nBACK b2\n") == "OK\nOK\nOK\n"
    expect send_on_new_connection("ann", "DONE d1\nPANTRY\n")
      == if was_done {
        "OK ann\nOK repeat\nOK 1\nHAVE 5 each egg\nLIST 0\n"
      } else {
        "OK ann\nLIST 0\nOK\nOK 1\nHAVE 3 each egg\n"
      }
  })
}

test "whatever fails during DONE, every purchase is unpacked once or none is" {
  with_server(() => {
    _ = sign_in("ann")
    _ = send("ann", "WANT 9 each egg\nWANT 1 g tea\nGOT 1 2 each egg\nGOT 2 3 g tea\n")
    reply = simulate(() => send("ann", "DONE\n"))

    restart()
    list = sign_in("bob")
    pantry = send("bob", "PANTRY\n")
    if reply.starts_with("OK") or pantry != "OK 0\n" {
      expect pantry == "OK 2\nHAVE 2 each egg\nHAVE 2 g tea\n"
      expect list == "LIST 1\nBUY 7 each egg, loose, no aisle\n"
    } else {
      expect list
        == "LIST 3\nBUY 7 each egg, loose, no aisle\nEXTRA 7 each egg\nSPARE 2 g tea, ann\n"
    }
  })
}

test "the book, a meal and its food are still there after a restart" {
  with_server(() => {
    for person in ["cook", "ann"] { _ = sign_in(person) }
    _ = send("cook", "PACK 12 each egg\nSAVE 2 omelet: 7 each egg\nPLAN monday: 2 omelet\n")
    _ = send("ann", "GOT a1 12 each egg\n")
    _ = send("cook", "DONE\n")

    restart(["cook", "ann"])
    expect send("cook", "START s1\nDONE\nPANTRY\nMEALS\n")
      == "OK\nOK\nOK 1\nHAVE 12 each egg\nOK 1\nPLAN monday: 2 omelet, ready\n"
    expect send("cook", "BOOK omelet\n") == "OK 1\nSAVE 2 omelet: 7 each egg\n"
    expect send("cook", "RECIPE cake: 10 each egg\n")
      == "OK\nLIST 1\nBUY 12 each egg, 1 x 12 each, no aisle\n"
    expect send("cook", "UNPLAN monday\nPANTRY\n") == "OK\nOK 1\nHAVE 12 each egg\nLIST 0\n"
  })
}

fn plan_lunch() {
  _ = sign_in("cook")
  expect send("cook", "HAVE 10 each egg\nSAVE 1 omelet: 2 each egg\nPLAN lunch: 2 omelet\n")
    == "OK\nOK\nOK\n"
}

test "a COOKED is still a repeat after a restart, though its meal has been planned again" {
  with_server(() => {
    plan_lunch()
    expect send("cook", "COOKED c1 lunch\nPLAN lunch: 1 omelet\n") == "OK\nOK\n"

    restart(["cook"])
    expect send("cook", "COOKED c1 lunch\nPANTRY\nMEALS\n")
      == "OK repeat\nOK 1\nHAVE 6 each egg\nOK 1\nPLAN lunch: 1 omelet, ready\n"
  })
}

test "when two people say at once that a meal is cooked, it's taken from the pantry once" {
  with_server(() => {
    plan_lunch()
    _ = sign_in("ann")
    replies =
      simulate(only: [], () => tasks.map(["ann", "cook"], phone => send(phone, "COOKED c lunch\n")))

    expect replies.sorted() == ["ERR missing\n", "OK\n"]
    expect send("cook", "PANTRY\n") == "OK 1\nHAVE 6 each egg\n"
  })
}

test "a COOKED that races with a late check-off of its food waits for DONE either way" {
  with_server(() => {
    _ = sign_in("cook")
    _ = send("cook", "SAVE 1 chili: 500 g beef\nPLAN mon: 1 chili\n")
    _ = sign_in("ann")
    _ = send("ann", "START s\n")
    seen = simulate(only: [], () => tasks.map(["ann", "cook"], phone => {
      send(phone, if phone == "ann" { "GOT a 500 g beef\nBACK k\n" } else { "COOKED c mon\n" })
    }))

    expect seen[1].contains("ERR still_out ann\n") or seen[1].contains("ERR in_cart beef\n")
    _ = receive("cook")
    expect send("cook", "DONE d\nCOOKED c mon\nPANTRY\n") == "OK\nOK\nOK 0\n"
  })
}

test "whatever fails, a meal is either still planned or cooked once" {
  with_server(() => {
    plan_lunch()
    first = simulate(() => send("cook", "COOKED c1 lunch\n"))

    restart()
    _ = sign_in("ann")
    seen = send("ann", "MEALS\nPANTRY\n")
    was_cooked = seen == "OK 0\nOK 1\nHAVE 6 each egg\n"
    if not was_cooked {
      expect not first.starts_with("OK")
      expect seen == "OK 1\nPLAN lunch: 2 omelet, ready\nOK 1\nHAVE 10 each egg\n"
    }

    expect send_on_new_connection("cook", "COOKED c1 lunch\nPANTRY\n")
      == "OK cook\n{if was_cooked { "OK repeat" } else { "OK" }}\nOK 1\nHAVE 6 each egg\nLIST 0\n"
  })
}

test "every phone gets an item's new name, and it's the same item after a restart" {
  with_server(() => {
    for person in ["cook", "bob"] { _ = sign_in(person) }
    _ = send("cook", "RECIPE salsa: 1 cup tomatos\n")
    _ = send("bob", "WANT 400 g tomatos\n")
    _ = send("cook", "HAVE 100 g tomatos\nPACK 400 g tomatos\nCONVERT 1 cup = 240 g tomatos\n")
    _ = send("cook", "AISLE 4 tomatos\nWANT 1 kg rice\nAISLE 4 rice\n")
    _ = sign_in("ann")
    rice = "BUY 1000 g rice, loose, aisle 4\n"
    list = "LIST 2\nBUY 800 g canned tomatoes, 2 x 400 g, aisle 4\n{rice}"
    expect send("ann", "RENAME Tomatos: Canned Tomatoes\n") == "OK\n{list}"
    expect receive("cook") == list

    restart(["cook", "ann", "bob"])
    expect send("bob", "SHOW tomatos\nSHOW canned tomatoes\n").lines() == [
      "OK 0",
      "OK 6",
      "RECIPE salsa: 1 cup canned tomatoes",
      "WANT 400 g canned tomatoes, bob",
      "HAVE 100 g canned tomatoes",
      "PACK 400 g canned tomatoes",
      "CONVERT 1 cup = 240 g canned tomatoes",
      "AISLE 4 canned tomatoes",
    ]
    expect send("bob", "UNWANT canned tomatoes\n")
      == "OK\nLIST 2\nBUY 400 g canned tomatoes, 1 x 400 g, aisle 4\n{rice}"
    expect send("bob", "DROP salsa\n") == "OK\nLIST 1\n{rice}"
  })
}

test "a late check-off finds its renamed item after a restart" {
  with_server(() => {
    for person in ["cook", "ann"] { _ = sign_in(person) }
    _ = send("ann", "WANT 2 each lme\nSTART s1\nBACK b1\n")
    _ = send("cook", "RENAME lme: lime\n")

    restart(["cook", "ann"])
    expect send("ann", "GOT a1 2 each lme\n") == "OK\nLIST 0\n"
    expect send("ann", "DONE d1\n") == "OK\n"

    restart(["cook", "ann"])
    expect send("ann", "GOT a2 1 each lme\n") == "OK\nLIST 1\nSPARE 1 each lme, ann\n"
  })
}

test "a shopper who is out checks off the name that she gives, even after a restart" {
  with_server(() => {
    for person in ["cook", "ann"] { _ = sign_in(person) }
    _ = send("cook", "WANT 1 l milk\nRENAME milk: oat milk\n")
    _ = send("ann", "START s\n")

    restart(["cook", "ann"])
    expect send("ann", "GOT a1 1 l milk\n")
      == "OK\nLIST 2\nBUY 1000 ml oat milk, loose, no aisle\nSPARE 1000 ml milk, ann\n"
  })
}

test "when two people give two items the same name at once, they aren't joined" {
  with_server(() => {
    for person in ["ann", "bob"] { _ = sign_in(person) }
    expect send("ann", "HAVE 1 g a\nHAVE 2 g b\n") == "OK\nOK\n"
    replies = simulate(only: [], () => tasks.map(["ann", "bob"], phone => {
      send(phone, if phone == "ann" { "RENAME a: c\n" } else { "RENAME b: c\n" })
    }))

    expect replies.sorted() == ["ERR name_in_use\n", "OK\n"]
    expect send("ann", "PANTRY\n")
      == if replies[0] == "OK\n" {
        "OK 2\nHAVE 2 g b\nHAVE 1 g c\n"
      } else {
        "OK 2\nHAVE 1 g a\nHAVE 2 g c\n"
      }
  })
}

test "a check-off that races with RENAME counts for its item either way" {
  with_server(() => {
    for person in ["ann", "cook"] { _ = sign_in(person) }
    _ = send("cook", "WANT 2 each lme\n")
    _ = simulate(only: [], () => tasks.map(["ann", "cook"], phone => {
      send(phone, if phone == "ann" { "GOT a1 2 each lme\n" } else { "RENAME lme: lime\n" })
    }))

    expect sign_in("bob") == "LIST 0\n"
    expect send("bob", "SHOW lime\n") == "OK 2\nWANT 2 each lime, cook\nGOT a1 2 each lime, ann\n"
  })
}

test "a START that races with RENAME either holds the name still or is sent the new one" {
  with_server(() => {
    _ = sign_in("cook")
    _ = send("cook", "WANT 2 each lme\n")
    _ = sign_in("ann")
    replies = simulate(only: [], () => tasks.map(["ann", "cook"], phone => {
      send(phone, if phone == "ann" { "START s1\n" } else { "RENAME lme: lime\n" })
    }))

    is_renamed = (replies[0] + receive("ann")).contains("BUY 2 each lime")
    expect replies[1].lines()[0] == if is_renamed { "OK" } else { "ERR still_out ann" }
    expect send("ann", "GOT a1 2 each {if is_renamed { "lime" } else { "lme" }}\n")
      == "OK\nLIST 0\n"
  })
}

test "whatever fails, an item has its new name everywhere or nowhere" {
  with_server(() => {
    plan_lunch()
    reply = simulate(() => send("cook", "RENAME egg: duck egg\n"))

    restart()
    _ = sign_in("ann")
    name = if reply.starts_with("OK") or send("ann", "SHOW egg\n") == "OK 0\n" {
      "duck egg"
    } else {
      "egg"
    }

    expect send("ann", "PANTRY\nBOOK omelet\nGOT a1 1 each egg\n").lines() == [
      "OK 1",
      "HAVE 10 each {name}",
      "OK 1",
      "SAVE 1 omelet: 2 each {name}",
      "OK",
      "LIST 1",
      "SPARE 1 each {name}, ann",
    ]
  })
}
