// What the server sends, and how it's written.
import codec
import ./lane { Action }
import ./output { Encoded, Output }
import ./pass { SeatKey }
import ./search { Span }
import ./snapshot { Restoration }
import ./turns { Seat, Turn }

// Why the server closes a connection.
pub table Farewell | word: Str {
  bad_request      | "bad-request"
  wrong_size       | "wrong-size"
  full             | "full"
  shutdown         | "shutdown"
  server_error     | "server-error"
  restore_failed   | "restore-failed"
  timeout          | "timeout"
  unstable         | "unstable"
  left             | "left"
  replaced         | "replaced"
  no_seat          | "no-seat"
  no_snapshot      | "no-snapshot"
}

// The answer to a `rejoin`. `commands` is how many of the seat's have been queued or refused.
pub data Welcome { seat: Seat, players: Int, turn_length: Duration, commands: Int }

pub type Message =
  | waiting(joined: Int, players: Int)
  | start(seat: Seat, players: Int, turn_length: Duration)
  | rejoining(Welcome)
  | queued(turn: Int)
  | refused
  | turn(Frozen<Turn>)
  | key(SeatKey)
  | away(Seat)
  | back(Seat)
  | gone(Seat)
  | ping
  | delay(turns: Int)
  | agreed(turn: Int)
  | diverged(turn: Int)
  | paused(turn: Int)
  | probe(turn: Int, span: Span)
  | found(turn: Int, suspect: Seat, witness: Seat, object: Int)
  | not_found(turn: Int, suspect: Seat, witness: Seat)
  | upload(turn: Int)
  | restore(Restoration)
  | bye(Farewell)

pub fn Message.write<E>(self, edit output: Output, send: fn([u8]) fails E) {
  claim if succeeds {
    before = old output.added
    match self {
      :turn(turn) => output.added == before + turn_lines(turn.value)
      :queued(turn) => output.added == before + "queued {turn}\n".bytes
      :delay(turns) => output.added == before + "delay {turns}\n".bytes
      :agreed(turn) => output.added == before + "agreed {turn}\n".bytes
      :found(turn, suspect, witness, object) =>
        output.added == before + "found {turn} {suspect} {witness} {object}\n".bytes
      :restore(restoration) => {
        bytes = restoration.snapshot.bytes.value
        output.added == before + "restore {restoration.ballot.turn} {bytes.size}\n".bytes + bytes
      }
      else => true
    }
  }

  output.add(@heading(), send)
  match self {
    :turn(turn) => write_actions(turn.value, edit output, send)
    :restore(restoration) => output.add(restoration.snapshot.bytes.value, send)
    else => {}
  }
}

// The first line, which is all that most messages have.
pub fn Message.heading(self) -> Encoded {
  match self {
    :waiting(joined, players) => line("waiting {joined} {players}")
    :start(seat, players, turn_length) => line("start {seat} {players} {turn_length.ms()}")
    :rejoining(Welcome { seat, players, turn_length, commands }) =>
      line("rejoining {seat} {players} {turn_length.ms()} {commands}")
    :queued(turn) => line("queued {turn}")
    :refused => line("refused")
    :turn(turn) => line("turn {turn.number} {turn.actions.sum(actions => actions.size)}")
    :key(key) => line("key {codec.hex(key)}")
    :away(seat) => line("away {seat}")
    :back(seat) => line("back {seat}")
    :gone(seat) => line("gone {seat}")
    :ping => line("ping")
    :delay(turns) => line("delay {turns}")
    :agreed(turn) => line("agreed {turn}")
    :diverged(turn) => line("diverged {turn}")
    :paused(turn) => line("paused {turn}")
    :probe(turn, span) => line("probe {turn} {span.first} {span.size}")
    :found(turn, suspect, witness, object) => line("found {turn} {suspect} {witness} {object}")
    :not_found(turn, suspect, witness) => line("not-found {turn} {suspect} {witness}")
    :upload(turn) => line("upload {turn}")
    :restore(restoration) =>
      line("restore {restoration.ballot.turn} {restoration.snapshot.bytes.value.size}")
    :bye(farewell) => line("bye {farewell.word}")
  }
}

// A heading, and then each seat's actions in order, with every command's text as it was.
pub spec fn turn_lines(turn: Turn) -> [u8] {
  "turn {turn.number} {turn.actions.sum(actions => actions.size)}\n".bytes + seat_lines(turn)
}

spec fn seat_lines(turn: Turn) -> [u8] {
  range_list(0, turn.actions.size).flat_map(seat => action_lines(seat, turn.actions[seat]))
}

spec fn action_lines(seat: Int, actions: [Action]) -> [u8] {
  actions.flat_map(action => match action {
    :command(text) => "do {seat} {text.value}\n".bytes
    :leave => "left {seat}\n".bytes
  })
}

fn write_actions<E>(turn: Turn, edit output: Output, send: fn([u8]) fails E) {
  claim if succeeds { output.added == old output.added + seat_lines(turn) }

  for seat, actions in turn.actions {
    for action in actions {
      match action {
        :command(text) => output.add(line("do {seat} {text.value}"), send)
        :leave => output.add(line("left {seat}"), send)
      }
    }
  }
}

fn line(text: Str) -> Encoded { concat([text, "\n"]) }
