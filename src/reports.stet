// The checksums that players have reported for the turns that aren't agreed yet.
import ./ballot { Ballot, Checksum }
import ./turns { Seat }

pub type Reports {
  pub readonly last_agreed: Size = 0,
  pending: List<List<Checksum>>,  // Each seat's list begins with the turn after `last_agreed`.
  restored: Map<Seat, Checksum> = Map(),  // What each player who was just restored has to report.

  // Someone was restored to the oldest unagreed turn. So a strict majority reported it, even if
  // that dropped one of their votes.
  pub readonly is_oldest_restored: Bool = false,
}

pub fn Reports.new(players: Size) -> Reports {
  Reports { pending: List.filled(players, List<Checksum>()) }
}

pub spec fn Reports.seats(self) -> Int { @pending.size }

// What a player reported for a turn that isn't agreed yet.
pub spec fn Reports.vote(self, seat: Int, turn: Int) -> Checksum? {
  (try @pending.get(seat)).get(turn - @last_agreed - 1)
}

// A player's vote on the oldest turn that isn't agreed.
pub spec fn Reports.first_vote(self, seat: Int) -> Checksum? { @vote(seat, @last_agreed + 1) }

pub spec fn Reports.first_votes(self) -> [Checksum?] {
  claim result.size == @seats() and every seat in 0..@seats() { result[seat] == @first_vote(seat) }

  @pending.map(checksums => checksums.first())
}

// `ballot` has exactly what was reported for the oldest turn that isn't agreed.
pub spec fn Reports.is_counted_in(self, ballot: Ballot) -> Bool {
  ballot.turn == @last_agreed + 1 and ballot.votes == @first_votes()
}

// Someone has reported this unagreed turn, and no checksum has more than half of its reports.
pub spec fn Reports.is_tied(self, turn: Int) -> Bool {
  votes = @pending.map(checksums => checksums.get(turn - @last_agreed - 1))
  voters = votes.count(vote => vote is not none)
  voters > 0 and every checksum: Checksum { 2 * votes.count_of(checksum) <= voters }
}

// Some turn has no strict majority of what has been reported so far.
pub fn Reports.has_tie(self) -> Bool {
  claim result or every turn: Int { not @is_tied(turn) }

  for i in 0..(@pending.map(checksums => checksums.size).max() else 0) {
    votes: List<Checksum?> = @pending.map(checksums => checksums.get(i))
    ballot = Ballot { turn: @last_agreed + 1 + i, votes }
    if ballot.majority() is none { return true }
  }

  false
}

// The turn that a player has to report next.
pub fn Reports.next_turn(self, seat: Seat) -> Int { @last_agreed + @pending[seat].size + 1 }

pub fn Reports.has_reported_oldest(self, seat: Seat) -> Bool { not @pending[seat].is_empty() }

pub fn Reports.add(edit self, seat: Seat, checksum: Checksum) {
  claim @vote(seat, (old self).next_turn(seat)) == checksum and @last_agreed == old @last_agreed
  claim every other: Seat {
    every turn: Int {
      @vote(other, turn) == (old self).vote(other, turn)
        or (other == seat and turn == (old self).next_turn(seat))
    }
  }

  @restored.swap_remove(seat)
  @pending[seat].push(checksum)
}

// Drops the reports of a player who has been sent a snapshot, and has to make them again.
pub fn Reports.restart(edit self, seat: Seat, restored: Checksum) {
  claim @last_agreed == old @last_agreed
  claim every other: Seat {
    every turn: Int {
      @vote(other, turn) == if other == seat { none } else { (old self).vote(other, turn) }
    }
  }

  @pending[seat].clear()
  @restored[seat] = restored
  @is_oldest_restored = true
}

pub fn Reports.expected_from(self, seat: Seat) -> Checksum? { @restored.get(seat) }

// The votes on the oldest turn that isn't agreed, once all who are present have reported it.
pub fn Reports.ballot(self, present: [Seat]) -> Ballot? {
  claim if result is some(ballot) { @is_counted_in(ballot) }
  claim (result is none)
    == (present.is_empty() or any seat in present { @first_vote(seat) is none })

  // Quick players can't outvote one whose report is still on its way.
  claim if result is some(ballot) {
    every seat in present { ballot.votes[seat] is not none }
  }

  if present.is_empty() or present.any(seat => @pending[seat].is_empty()) { return none }
  Ballot { turn: @last_agreed + 1, votes: @pending.map(checksums => checksums.first()) }
}

// Moves on to the next turn. Any other checksum is from a player who diverged and then left, and
// their later reports are dropped so that they can't spoil a later majority.
pub fn Reports.agree(edit self, agreed: Checksum) {
  claim @last_agreed == old @last_agreed + 1
  claim every seat: Seat {
    (old self).first_vote(seat) is not none or @first_vote(seat) is none
  }

  claim every seat: Seat {
    every turn: Int {
      is_kept = turn > @last_agreed and (old self).first_vote(seat) == agreed
      @vote(seat, turn) == if is_kept { (old self).vote(seat, turn) } else { none }
    }
  }

  @last_agreed += 1
  @is_oldest_restored = false
  for edit checksums in @pending {
    if checksums.first() == agreed { checksums.remove_range(0, 1) } else { checksums.clear() }
  }
}
