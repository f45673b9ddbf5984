// Draws what a bad signal can do to a trip. These tests go by what the household needs, and not by
// how the server or the model works it out.
import ./household { Household }

type Person = ann | bob | cook
type Number = Int where 1 <= it <= 6

// ## Lost replies

type Request = plan(Number) | have(Number) | undo(id: Number) | got(Number) | start | done

fn Request.has_id(self) -> Bool { self is not :plan(_) | :have(_) | :undo(_) }

fn Request.line(self, id: Int) -> Text {
  match self {
    :plan(number) => "RECIPE omelet: {number} each egg"
    :have(number) => "HAVE {number} each egg"
    :undo(earlier) => "UNDO {earlier}"
    :got(number) => "GOT {id} {number} each egg"
    :start => "START {id}"
    :done => "DONE {id}"
  }
}

// The two homes get the same requests. After each, one also gets again all that had an id.
test "a request with an id counts once, however often it's sent" (
  requests: List<(Person, Request)>,
) {
  var calm = Household {}, noisy = Household {}, carried_out = List<Text>()
  for id, (person, request) in requests {
    line = "{person.name}> {request.line(id)}"
    reply = calm.send(line)
    expect noisy.send(line) == reply
    if request.has_id() {
      expect reply == "OK"
      carried_out.push(line)
    }

    for earlier in carried_out { expect noisy.send(earlier) == "OK repeat" }
    expect noisy.list() == calm.list()
    expect noisy.send("SHOW egg") == calm.send("SHOW egg")
  }
}
