// These tests run the real main on a simulated network, disk and clock.
import server/scenarios { power_loss, start, write_bytes }

with scenarios

fn with_server(scenario: fn()) {
  scenarios.run(main, settings: ["--listen", "127.0.0.1:8090"], scenario)
}

// Sends text on the named connection, which stays open, and returns what arrives within a second.
fn send(phone: Str, text: Str) -> Text { write_bytes(phone, text, 1s).bytes().utf8_lossy() }

test "a confirmed recipe survives a power failure" {
  with_server(() => {
    expect send("before", "RECIPE soup: 1 l stock\n") == "OK\n"
    power_loss()
    start([])
    expect send("after", "LIST\n") == "LIST 1\nBUY 1000 ml stock, loose, no aisle\n"
  })
}

test "a line that's too long ends the connection" {
  with_server(() => {
    reply = write_bytes("cat", "RECIPE {"x".repeat(20_000)}\n", 1s)
    expect reply.bytes() == "BYE too_long\n"
    expect reply.is_closed()
  })
}
