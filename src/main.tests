// These tests run the real main on a simulated network, disk and clock.
import server/scenarios { power_loss, start, write_bytes }

with scenarios

fn token_of(person: Str) -> Text { "{person}-0123456789abcdef" }

fn with_server(scenario: fn()) {
  tokens = ["ann", "bob", "cook"].map(person => "{person}:{token_of(person)}").join(",")
  scenarios.run(main, settings: ["--listen", "127.0.0.1:8090", "TOKENS={tokens}"], scenario)
}

// Sends text on the named connection, which stays open, and returns what arrives within a second.
fn send(phone: Str, text: Str) -> Text { write_bytes(phone, text, 1s).bytes().utf8_lossy() }

// Opens a new connection that has this person's name, and returns what follows the greeting.
fn sign_in(person: Str) -> Text {
  reply = send(person, "HELLO {token_of(person)}\n")
  reply.strip_prefix("OK {person}\n") else panic("{person} couldn't sign in: {reply}")
}

test "a stranger can't read or change the list" {
  with_server(() => {
    (first_line, reason) = each(
      ("LIST", "hello_first"),
      ("HELLO", "bad_token"),
      ("HELLO ann", "bad_token"),
      ("HELLO eve-0123456789abcdef", "bad_token"),
    )
    reply = write_bytes("eve", "{first_line}\nRECIPE cake: 1 kg sugar\nLIST\n", 1s)
    expect reply.bytes() == "BYE {reason}\n"
    expect reply.is_closed()

    _ = sign_in("ann")
    expect send("ann", "LIST\n") == "LIST 0\n"
  })
}

test "a confirmed recipe survives a power failure" {
  with_server(() => {
    _ = sign_in("cook")
    expect send("cook", "RECIPE soup: 1 l stock\n") == "OK\n"
    power_loss()
    start([])
    _ = sign_in("ann")
    expect send("ann", "LIST\n") == "LIST 1\nBUY 1000 ml stock, loose, no aisle\n"
  })
}

test "a line that's too long ends the connection" {
  with_server(() => {
    _ = sign_in("cook")
    reply = write_bytes("cook", "RECIPE {"x".repeat(20_000)}\n", 1s)
    expect reply.bytes() == "BYE too_long\n"
    expect reply.is_closed()
  })
}
