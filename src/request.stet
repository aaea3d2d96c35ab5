// What clients send, and how it's read. Every size and range is checked here.

pub const max_line_size = 2048
const max_name_size = 64

pub type PlayerCount = Int where 1 <= it <= 16

// A connection's first line.
pub data Join { name: Text, players: PlayerCount }

pub fn parse_join(line: [u8]) -> Join? {
  ["join", name, players] = (try printable(line)).words().list() else return none
  if name.size > max_name_size { return none }
  Join { name, players: try PlayerCount.of(try number(players)) }
}

fn printable(line: [u8]) -> Str? {
  if line.any(byte => byte < ' ') { none } else { line.utf8() }
}

fn number(word: Str) -> Size? { Size.of(try word.parse_digits(10)) }
