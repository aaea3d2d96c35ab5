// What clients send, and how it's read. Every size and range is checked here.
import codec
import ./ballot { Checksum }
import ./pass { SeatKey }
import ./search { Parts, Span }

pub const max_line_size = 2048
pub const max_snapshot_size = 8 << 20
const max_name_size = 64
const max_command_size = 1024

pub type PlayerCount = Int where 1 <= it <= 16

// A connection's first line.
pub data Join { name: Text, players: PlayerCount }

pub fn parse_join(line: [u8]) -> Join? {
  ["join", name, players] = (try printable(line)).words().list() else return none
  if name.size > max_name_size { return none }
  Join { name, players: try PlayerCount.of(try number(players)) }
}

// The first line of a player who is coming back.
pub fn parse_rejoin(line: [u8]) -> SeatKey? {
  ["rejoin", key] = (try printable(line)).words().list() else return none
  SeatKey.of(try codec.from_hex(key))
}

// What a player may send once their game has started, apart from an Upload.
pub type Request =
  | command(seen: Size, text: Frozen<Text>)
  | pong
  | sum(turn: Size, checksum: Checksum)
  | parts(turn: Size, span: Span, parts: Parts)
  | key
  | leave
  | unaffordable  // a command that there's no memory for
  | malformed     // any other line

pub fn parse(line: [u8]) -> Request? {
  // A command is all of the line after SEEN, and can't pass for more than one line when it's sent
  // on.
  claim if result is some(:command(seen, text)) {
    (digits, rest) = line[3..].cut(' ')
    line.starts_with("do ") and digits.parse_digits(10) == seen and rest == text.value.bytes
  }

  claim if result is some(:command(_, text)) {
    every byte in text.value.bytes { byte >= ' ' }
  }

  text = try printable(line)
  if text.strip_prefix("do ") is some(arguments) { return parse_command(arguments) }
  words = text.words().list()
  match words {
    ["pong"] => :pong
    ["key"] => :key
    ["leave"] => :leave
    ["sum", turn, checksum] => :sum(try number(turn), try parse_checksum(checksum))
    ["parts", turn, first, size, ..] => {
      span = Span { first: try number(first), size: try number(size) }
      :parts(try number(turn), span, try Parts.of(words[4..].map(word => copy word)))
    }
    else => none
  }
}

// The line that comes before the `size` bytes of a snapshot.
pub data Upload { turn: Size, size: Size }

pub fn parse_upload(line: [u8]) -> Upload? {
  [turn, size] = (try printable(try line.strip_prefix("snapshot "))).words().list() else return none
  upload = Upload { turn: try number(turn), size: try number(size) }
  if upload.size <= max_snapshot_size { upload } else { none }
}

// The command's text is passed on exactly, with all of its spaces.
fn parse_command(arguments: Str) -> Request? {
  (seen, rest) = arguments.cut(' ')
  text = try rest
  if not (1 <= text.size <= max_command_size) { return none }
  :command(try number(seen), Frozen.of(copy text))
}

fn parse_checksum(word: Str) -> Checksum? {
  bytes = try codec.from_hex(word)
  var checksum: Checksum = [0; 32]
  if bytes.size != checksum.size { return none }
  for i, byte in bytes { checksum[i] = byte }
  checksum
}

// With a control character, such as CR, a command could pass for a line from the server.
fn printable(line: [u8]) -> Str? {
  if line.any(byte => byte < ' ') { none } else { line.utf8() }
}

fn number(word: Str) -> Size? { Size.of(try word.parse_digits(10)) }
