// Narrows down where two copies of a game differ. Objects have 32-bit ids, and each round cuts a
// span of ids into 16 parts, so eight rounds reach one object.
import ./turns { Seat }

pub const parts_per_span = 16

// The ids from `first` up to but not including `first + size`.
pub data Span { first: Size, size: Size }

const all_ids: Span = Span { first: 0, size: 1 << 32 }

// A checksum for each part of a span. They're only compared, so a game may use any kind.
pub type Parts = List<Text> where it.size == parts_per_span

// `no_difference` means that the parts all match though the whole didn't, as when a game keeps some
// state outside its objects.
pub type Finding = narrowed(Span) | object(id: Size) | no_difference

fn narrow(span: Span, ours: Parts, theirs: Parts) -> Finding {
  require span.size >= parts_per_span
  claim (result is :no_difference) == (ours == theirs)
  claim if result is :narrowed(part) {
    part.size == span.size / parts_per_span and any i in 0..parts_per_span {
      part.first == span.first + i * part.size and ours[i] != theirs[i]
    }
  }

  // An object is only blamed if the two players gave different checksums for that object alone.
  claim if result is :object(id) {
    span.size / parts_per_span == 1 and ours[id - span.first] != theirs[id - span.first]
  }

  size = span.size / parts_per_span
  for i in 0..parts_per_span {
    if ours[i] == theirs[i] { continue }
    first = span.first + i * size
    return if size == 1 { :object(first) } else { :narrowed(Span { first, size }) }
  }

  :no_difference
}

// Compares a suspect's copy with a witness's. The parts are their answers about `span`.
pub type Search {
  pub readonly suspect: Seat,
  pub readonly witness: Seat,
  pub readonly span: Span = all_ids,
  pub readonly suspect_parts: Parts? = none,
  pub readonly witness_parts: Parts? = none,
}
  // Every span cuts into equal parts, so the last round has one id in each.
  claim [1 << 32, 1 << 28, 1 << 24, 1 << 20, 1 << 16, 1 << 12, 1 << 8, 16].has(@span.size)

pub fn Search.new(suspect: Seat, witness: Seat) -> Search {
  claim result.span == all_ids and result.suspect_parts is none and result.witness_parts is none

  Search { suspect, witness }
}

pub fn Search.is_waiting_for(self, seat: Seat) -> Bool {
  (seat == @suspect and @suspect_parts is none) or (seat == @witness and @witness_parts is none)
}

// Both players have answered about this one object, and their checksums of it differ.
pub spec fn Search.differs_at(self, id: Int) -> Bool {
  at = id - @span.first
  @span.size == 16
    and 0 <= at < 16
    and @suspect_parts is some(ours)
    and @witness_parts is some(theirs)
    and ours[at] != theirs[at]
}

// Takes one player's answer, and returns what was found once both have answered.
pub fn Search.answer(edit self, seat: Seat, parts: Parts) -> Finding? {
  require @is_waiting_for(seat)
  claim @suspect == old @suspect and @witness == old @witness

  // An answer is kept as that player's, and only for as long as the span is the same.
  spec ours = if seat == old @suspect { some(parts) } else { old @suspect_parts }
  spec theirs = if seat == old @suspect { old @witness_parts } else { some(parts) }
  claim if result is some(:narrowed(span)) {
    @span == span and @suspect_parts is none and @witness_parts is none
  } else {
    @span == old @span and @suspect_parts == ours and @witness_parts == theirs
  }

  claim (result is none) == (ours is none or theirs is none)
  claim if result is some(:object(id)) { @differs_at(id) }

  if seat == @suspect { @suspect_parts = parts } else { @witness_parts = parts }
  finding = narrow(@span, try @suspect_parts, try @witness_parts)
  if finding is :narrowed(span) { self = Search { suspect: @suspect, witness: @witness, span } }
  finding
}
