import logs/qso { Qso }
import ./contact { Contact }

fn flag_on(call: Str) -> Flag {
  qso = Qso.new(Moment.epoch(), call, :m20, "CW")
  Flag {
    rule: :duplicate,
    contact: Contact { position: "mult", at: Moment.epoch(), qso },
    cause: Contact { position: "run", at: Moment.epoch(), qso },
  }
}

fn Board.show(edit self, calls: Str) -> Text {
  events = @update(calls.words().map(call => flag_on(call)))
  events.map(event => "{event.action.name} {@number_of(event.flag)}").join(", ")
}

test "a flag is raised once, and keeps its number when it's withdrawn and restored" {
  var board = Board.new()
  expect board.show("A B") == "raised 1, raised 2"
  expect board.show("B A") == ""
  expect board.show("B C C") == "withdrawn 1, raised 3"
  expect board.show("C A B") == "restored 1"
  expect board.live.map(flag => board.number_of(flag)) == [3, 1, 2]
  expect board.show("") == "withdrawn 3, withdrawn 1, withdrawn 2"
}
