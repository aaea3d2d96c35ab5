// The checksums that players reported for one turn, and whether they make a majority.
import ./turns { Seat }

// The SHA-256 of a snapshot of the whole game.
pub type Checksum = [u8; 32]

// There's a vote for each seat. It's none for a player who left before reporting the turn.
pub data Ballot { turn: Size, votes: List<Checksum?> }

// More than half of the players who reported the turn reported this checksum.
pub spec fn Ballot.is_won_by(self, checksum: Checksum) -> Bool {
  2 * @votes.count_of(checksum) > @votes.count(vote => vote is not none)
}

// A strict majority reported another checksum than this seat did, and one of them is present.
pub spec fn Ballot.outvotes(self, seat: Seat, is_present: [Bool]) -> Bool {
  any witness in 0..is_present.size {
    is_present[witness]
      and @votes.get(witness) is some(some(winner))
      and @is_won_by(winner)
      and @votes.get(seat) is some(own)
      and own != winner
  }
}

pub fn Ballot.majority(self) -> Checksum? {
  claim if result is some(winner) { @is_won_by(winner) }
  claim every checksum: Checksum {
    if @is_won_by(checksum) { result == checksum }
  } by {
    if result is some(winner) and winner != checksum { votes_are_apart(@votes, winner, checksum) }
  }

  voters = @votes.count(vote => vote is not none)
  for candidate in @votes {
    if candidate is not none and 2 * @votes.count(vote => vote == candidate) > voters {
      return candidate
    }
  }

  none
}

// The checksum that all of these seats reported, if they agree and there's at least one.
pub fn Ballot.consensus(self, seats: [Seat]) -> Checksum? {
  claim if result is some(agreed) {
    every seat in seats { @votes[seat] == agreed }
  }

  first = try @votes[try seats.first()]
  if seats.all(seat => @votes[seat] == first) { first } else { none }
}

pub fn Ballot.differing_from(self, witness: Seat, seats: [Seat]) -> List<Seat> {
  seats.filter(seat => @votes[seat] != @votes[witness])
}

pub proof fn votes_are_apart(votes: [Checksum?], a: Checksum, b: Checksum) {
  require a != b
  claim votes.count_of(a) + votes.count_of(b) <= votes.count(vote => vote is not none)

  if votes.size > 0 { votes_are_apart(votes[..votes.size - 1], a, b) }
}
