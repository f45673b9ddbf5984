// Handles one phone's connection. A change gets its reply only once it's safely on disk.
import error
import net
import server/listener
import server/rules
import ./commands
import ./protocol
import ./rejection { Rejection }
import ./state { database }

const max_line_size = 16 << 10

pub const options: listener.Options = listener.Options { shutdown_timeout: 4s }

pub fn handle_connection(edit connection: listener.Connection) {
  loop {
    connection.mark_idle()  // A shutdown doesn't wait for a connection that is between requests.
    line = connection.read_line(max_line_size)
    reply = respond(line) catch e {
      match e {
        Rejection(reason) => "ERR {reason.name}\n"
        error.Error(failure) => {
          // The change may have been saved. Hanging up keeps later ones from overtaking its retry.
          Log.line("can't save a change: {failure}")
          return connection.send("BYE down\n")
        }
      }
    }

    connection.send(reply)
  }
}

fn respond(line: [u8]) -> Text {
  match protocol.parse(line) {
    :query(query) => commands.answer(database.state(), query)
    :command(command) =>
      database.change(rules.no_caller(), (state, _) => commands.run(edit state, command))
  }
}

pub fn send_goodbye(socket: net.Conn, reason: listener.EndReason) {
  match reason {
    :full => _ = Net.write(socket, "BYE busy\n")
    :too_long => _ = Net.write(socket, "BYE too_long\n")
    :draining | :idle | :stopped(_) | :closed | :aborted => {}
  }
}
