// A household for tests, which parses and answers requests without a server. Unlike talk.stet, it
// doesn't make a trip's closing list, so tests of that belong in main.tests.
import ./commands
import ./listing
import ./names
import ./protocol
import ./queries
import ./state { State }

pub type Household { pub state: State = State.new() }

// A household that has had these requests.
pub fn after(lines: [Str]) -> Household {
  var home = Household {}
  home.tell(lines)
  home
}

// Returns the reply, without its last newline. A request is from the cook, unless it begins with a
// name, as in "ann> WANT 1 l milk".
pub fn Household.send(edit self, text: Str) -> Text {
  (first, rest) = text.cut_text("> ")
  (person, line) = if rest is some(request) { (first, request) } else { ("cook", text) }
  var draft = copy @state
  reply = match protocol.parse(line) {
    :query(query) => queries.answer(draft, query)
    :command(command) => commands.run(edit draft, names.parse(person), command)
  } catch reason {
    return reason.reply().trim_end()
  }

  @state = draft
  reply.trim_end()
}

// Sends requests that have to succeed.
pub fn Household.tell(edit self, lines: [Str]) {
  for line in lines { expect @send(line) == "OK" }
}

// The lines of the list, without its heading. ", no aisle" is left off, to keep the tests short.
pub fn Household.list(self) -> List<Text> {
  listing.text_of(@state).lines()[1..].map(line => "{line.trim_suffix(", no aisle")}")
}

pub fn Household.to_buy(self) -> List<Text> { @list().filter(line => line.starts_with("BUY ")) }
