// Handles one phone's connection. A change gets its reply only once it's safely on disk, and the
// list shows only what's on disk.
import error
import net
import server/auth_throttle
import server/config
import server/listener
import server/rules
import server/saved_state
import ./commands
import ./listing
import ./names { Name }
import ./protocol { Command }
import ./queries
import ./rejection { Rejection }
import ./state { database, State }

const max_hello_size = 512
const max_line_size = 16 << 10

pub const options: listener.Options = listener.Options {
  read_timeout: 60s,
  memory_per_connection: 1 << 20,  // Each one keeps the last list that it sent, in its Screen.
  shutdown_timeout: 4s,
}

pub fn handle_connection(edit connection: listener.Connection, tokens: config.Tokens) {
  // **Nobody else.** Nothing is read or saved until a token has been accepted, and then only as its
  // owner.
  claim never uses saved_state.Store except [serve]
  claim before serve(_, person) {
    any auth_throttle.verify_token_text(_, _, known) returned :valid(owner) {
      identical(known, tokens) and owner == person
    }
  }

  connection.mark_idle()
  token = protocol.parse_hello(connection.read_line(max_hello_size))
    else return connection.send("BYE hello_first\n")

  match auth_throttle.verify_token_text(connection.socket, token, tokens) {
    :valid(name) => serve(edit connection, Name.of(name) else panic("main checked the names"))
    :invalid => connection.send("BYE bad_token\n")
    :try_later => connection.send("BYE busy\n")
  }
}

fn serve(edit connection: listener.Connection, person: Name) {
  claim before save(who, _) { who == person }

  connection.send("OK {person}\n")
  connection.idle_timeout = forever  // A phone may only listen. TCP keepalive drops a dead one.
  var screen = Screen {}
  loop {
    // A phone that's back in signal sends its backlog at once, and needs just the list after that.
    if not connection.buffered().has('\n') { screen.refresh(edit connection) }

    line = read_line_or_news(edit connection, screen) else continue
    outcome = respond(person, line) catch e {
      match e {
        Rejection(reason) => Outcome { reply: reason.reply() }
        error.Error(failure) => {
          // The change may have been saved. Hanging up keeps later ones from overtaking its retry.
          Log.line("can't save a change: {failure}")
          return connection.send("BYE down\n")
        }
      }
    }

    if outcome.closing_list is some(list) { screen.show_closing(edit connection, list) }
    connection.send(outcome.reply)
  }
}

// What a request's phone is due. If it ended a trip, that includes the list as it stood just
// before, since the trip's notices are gone afterwards.
data Outcome { reply: Text, closing_list: Text? = none }

// What a phone was last sent. One that's slow to read skips to the latest list, so it needs no
// outbox, and holds up nobody else.
type Screen {
  revision: Int? = none,  // The revision of the state that `list` was made from, if that's known.
  list: Text = "",
}

fn Screen.refresh(edit self, edit connection: listener.Connection) {
  (revision, list) = {
    state = database.state()
    if @revision == state.revision { return }
    (state.revision, listing.text_of(state))
  }

  if list != @list { connection.send(list) }
  self = Screen { revision, list }
}

// Sends a trip's last list. It doesn't wait for the rest of a backlog, since it can't be worked out
// again if it's lost.
fn Screen.show_closing(edit self, edit connection: listener.Connection, take list: Text) {
  if list == @list { return }
  connection.send(list)
  connection.flush()

  // This list is already out of date. With no revision, the next refresh works out the current one.
  self = Screen { revision: none, list }
}

// Returns none if the list may have changed before a whole line arrives.
fn read_line_or_news(edit connection: listener.Connection, screen: Screen) -> List<u8>? {
  connection.mark_idle()  // A shutdown doesn't wait for a connection that is between requests.
  if connection.buffered().has('\n') { return connection.read_line(max_line_size) }

  shown = screen.revision
  news = database.watch(state => shown != state.revision) catch _ {
    fail listener.EndReason.aborted
  }

  connection.read_line_or(max_line_size, news.key, () => news.is_due())
}

fn respond(person: Name, line: [u8]) -> Outcome {
  match protocol.parse(line) {
    :query(query) => Outcome { reply: queries.answer(database.state(), query) }
    :command(command) => save(person, command)
  }
}

// Returns once the command's change is on disk.
fn save(person: Name, command: Command) -> Outcome {
  claim before commands.run(_, who, what) { who == person and what == command }
  claim if succeeds {
    any commands.run(_, _, _) returned reply { identical(reply, result.reply) }
  }

  database.change(rules.no_caller(), (state, _) => carry_out(edit state, person, command))
}

// The closing list is made within the change, so no other phone's check-off can come in between.
fn carry_out(edit state: State, person: Name, command: Command) -> Outcome {
  // **Its doubles.** Whatever ends a trip comes with that trip's last list, and nothing else does.
  claim if succeeds {
    if old state.is_shopping and not state.is_shopping {
      result.closing_list == listing.text_of(old state)
    } else {
      result.closing_list is none
    }
  }

  before = copy state
  reply = commands.run(edit state, person, command)
  has_ended_trip = before.is_shopping and not state.is_shopping
  Outcome { reply, closing_list: if has_ended_trip { listing.text_of(before) } else { none } }
}

pub fn send_goodbye(socket: net.Conn, reason: listener.EndReason) {
  match reason {
    :full => _ = Net.write(socket, "BYE busy\n")
    :too_long => _ = Net.write(socket, "BYE too_long\n")
    :draining | :idle | :stopped(_) | :closed | :aborted => {}
  }
}
