// What the server sends, and how it's written.

// Why the server closes a connection.
pub table Farewell | word: Str {
  bad_request      | "bad-request"
  wrong_size       | "wrong-size"
  full             | "full"
  shutdown         | "shutdown"
}

pub type Message =
  | waiting(joined: Int, players: Int)
  | start(seat: Int, players: Int)
  | bye(Farewell)

pub fn Message.encode(self) -> List<u8> {
  match self {
    :waiting(joined, players) => line("waiting {joined} {players}")
    :start(seat, players) => line("start {seat} {players}")
    :bye(farewell) => line("bye {farewell.word}")
  }
}

fn line(text: Str) -> List<u8> { concat([text, "\n"]) }
