// Handles one phone's connection. A change gets its reply only once it's safely on disk.
import error
import net
import server/auth_throttle
import server/config
import server/listener
import server/rules
import ./commands
import ./names { Name }
import ./protocol
import ./rejection { Rejection }
import ./state { database }

const max_hello_size = 512
const max_line_size = 16 << 10

pub const options: listener.Options = listener.Options {
  request_read_timeout: 60s,
  shutdown_timeout: 4s,
}

pub fn handle_connection(edit connection: listener.Connection, tokens: config.Tokens) {
  connection.mark_idle()
  token = protocol.parse_hello(connection.read_line(max_hello_size))
    else return connection.send("BYE hello_first\n")

  match auth_throttle.verify_token_text(connection.socket, token, tokens) {
    :valid(name) => serve(edit connection, Name.of(name) else panic("main checked the names"))
    :invalid => connection.send("BYE bad_token\n")
    :try_later => connection.send("BYE busy\n")
  }
}

fn serve(edit connection: listener.Connection, person: Name) {
  connection.send("OK {person}\n")
  loop {
    connection.mark_idle()  // A shutdown doesn't wait for a connection that is between requests.
    line = connection.read_line(max_line_size)
    reply = respond(person, line) catch e {
      match e {
        Rejection(reason) => "ERR {reason.name}\n"
        error.Error(failure) => {
          // The change may have been saved. Hanging up keeps later ones from overtaking its retry.
          Log.line("can't save a change: {failure}")
          return connection.send("BYE down\n")
        }
      }
    }

    connection.send(reply)
  }
}

fn respond(person: Name, line: [u8]) -> Text {
  match protocol.parse(line) {
    :query(query) => commands.answer(database.state(), query)
    :command(command) =>
      database.change(rules.no_caller(), (state, _) => commands.run(edit state, person, command))
  }
}

pub fn send_goodbye(socket: net.Conn, reason: listener.EndReason) {
  match reason {
    :full => _ = Net.write(socket, "BYE busy\n")
    :too_long => _ = Net.write(socket, "BYE too_long\n")
    :draining | :idle | :stopped(_) | :closed | :aborted => {}
  }
}
