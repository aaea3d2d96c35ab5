// What the server sends, and how it's written.
import ./lane { Action }
import ./search { Span }
import ./snapshot { Restoration }
import ./turns { Seat, Turn }

// Why the server closes a connection.
pub table Farewell | word: Str {
  bad_request      | "bad-request"
  wrong_size       | "wrong-size"
  full             | "full"
  shutdown         | "shutdown"
  server_error     | "server-error"
  restore_failed   | "restore-failed"
  timeout          | "timeout"
}

pub type Message =
  | waiting(joined: Int, players: Int)
  | start(seat: Seat, players: Int, turn_length: Duration)
  | queued(turn: Int)
  | refused
  | turn(Frozen<Turn>)
  | gone(Seat)
  | ping
  | delay(turns: Int)
  | agreed(turn: Int)
  | diverged(turn: Int)
  | paused(turn: Int)
  | probe(turn: Int, span: Span)
  | found(turn: Int, suspect: Seat, witness: Seat, object: Int)
  | not_found(turn: Int, suspect: Seat, witness: Seat)
  | upload(turn: Int)
  | restore(Restoration)
  | bye(Farewell)

// Bytes that are made for one player. A large message goes to many players at once, and there may
// only be memory for it once.
pub const max_encoded_size = 16 << 10
pub type Encoded = List<u8> where it.size <= max_encoded_size

pub fn Message.encode(self) -> Encoded {
  claim if self is :turn(turn) { result == turn_lines(turn.value) }
  claim if self is :queued(turn) { result == "queued {turn}\n" }
  claim if self is :delay(turns) { result == "delay {turns}\n" }
  claim if self is :agreed(turn) { result == "agreed {turn}\n" }
  claim if self is :found(turn, suspect, witness, object) {
    result == "found {turn} {suspect} {witness} {object}\n"
  }

  claim if self is :restore(restoration) {
    bytes = restoration.snapshot.bytes.value
    result == "restore {restoration.ballot.turn} {bytes.size}\n".bytes + bytes
  }

  match self {
    :waiting(joined, players) => line("waiting {joined} {players}")
    :start(seat, players, turn_length) => line("start {seat} {players} {turn_length.ms()}")
    :queued(turn) => line("queued {turn}")
    :refused => line("refused")
    :turn(turn) => encode_turn(turn.value)
    :gone(seat) => line("gone {seat}")
    :ping => line("ping")
    :delay(turns) => line("delay {turns}")
    :agreed(turn) => line("agreed {turn}")
    :diverged(turn) => line("diverged {turn}")
    :paused(turn) => line("paused {turn}")
    :probe(turn, span) => line("probe {turn} {span.first} {span.size}")
    :found(turn, suspect, witness, object) => line("found {turn} {suspect} {witness} {object}")
    :not_found(turn, suspect, witness) => line("not-found {turn} {suspect} {witness}")
    :upload(turn) => line("upload {turn}")
    :restore(restoration) => {
      bytes = restoration.snapshot.bytes.value
      concat([line("restore {restoration.ballot.turn} {bytes.size}"), bytes])
    }
    :bye(farewell) => line("bye {farewell.word}")
  }
}

// A heading, and then each seat's actions in order, with every command's text as it was.
pub spec fn turn_lines(turn: Turn) -> [u8] {
  "turn {turn.number} {turn.actions.sum(actions => actions.size)}\n".bytes
    + range_list(0, turn.actions.size).flat_map(seat => action_lines(seat, turn.actions[seat]))
}

spec fn action_lines(seat: Int, actions: [Action]) -> [u8] {
  actions.flat_map(action => match action {
    :command(text) => "do {seat} {text.value}\n".bytes
    :leave => "left {seat}\n".bytes
  })
}

fn encode_turn(turn: Turn) -> List<u8> {
  claim result == turn_lines(turn)

  var text = "turn {turn.number} {turn.actions.sum(actions => actions.size)}\n"
  for seat, actions in turn.actions {
    for action in actions {
      match action {
        :command(command) => text.add("do {seat} {command.value}\n")
        :leave => text.add("left {seat}\n")
      }
    }
  }

  text.into_bytes()
}

fn line(text: Str) -> List<u8> { concat([text, "\n"]) }
