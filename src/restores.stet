// Who has been repaired lately. A player who keeps going wrong is unstable, and isn't restored
// again.
import ./snapshot { Restoration }
import ./turns { Seat }

const max_restores = 3
const recent_turns = 100

// Each entry is a seat, and a turn that it was restored to.
pub type Restores { pub readonly entries: Set<(Seat, Int)> = Set() }

pub fn Restores.new() -> Restores {
  claim result.entries.is_empty()

  Restores {}
}

// The restore that ends a rejoin doesn't count.
pub fn Restores.record(edit self, restorations: [Restoration]) {
  claim @only_adds(old self, restorations)

  for restoration in restorations {
    if restoration.is_rejoin { continue }
    @entries.retain(entry => entry.1 >= restoration.ballot.turn - recent_turns)
    @entries.add((restoration.seat, restoration.ballot.turn))
  }
}

// Each new entry is for one of these restorations, and not for a rejoin.
pub spec fn Restores.only_adds(self, before: Restores, restorations: [Restoration]) -> Bool {
  every entry in @entries {
    before.entries.has(entry) or any sent in restorations {
      not sent.is_rejoin and entry.0 == sent.seat and entry.1 == sent.ballot.turn
    }
  }
}

// How many of the 100 turns before `turn` a player was restored to.
pub spec fn Restores.count_before(self, seat: Seat, turn: Int) -> Int {
  range_list(turn - 100, turn).count(earlier => @entries.has((seat, earlier)))
}

pub fn Restores.are_used_up(self, seat: Seat, turn: Size) -> Bool {
  claim result == (@count_before(seat, turn) >= 3)

  var count = 0
  for earlier in turn - recent_turns..turn {
    if @entries.has((seat, earlier)) { count += 1 }
  }

  count >= max_restores
}
