// A game's saved state, and the permission to overwrite a player's state with it.
import sha256
import ./ballot { Ballot, Checksum }
import ./turns { Seat }

pub type Snapshot { pub readonly bytes: Frozen<List<u8>>, pub readonly checksum: Checksum }
  claim @checksum == sha256.sha256(@bytes.value)

pub fn Snapshot.new(take bytes: List<u8>) -> Snapshot {
  checksum = sha256.sha256(bytes)
  Snapshot { bytes: Frozen.of(bytes), checksum }
}

// A `restore` message can't be made without one of these.
pub type Restoration {
  pub readonly seat: Seat,
  pub readonly snapshot: Snapshot,
  pub readonly ballot: Ballot,
}
  claim @ballot.is_won_by(@snapshot.checksum)

  // The player's own state is different, and fewer players have it.
  claim @ballot.votes.get(@seat) is some(some(own))
    and own != @snapshot.checksum
    and @ballot.votes.count_of(own) < @ballot.votes.count_of(@snapshot.checksum)

pub fn Snapshot.restoration_for(self, seat: Seat, ballot: Ballot) -> Restoration? {
  own = try ballot.votes[seat]
  if own == @checksum or ballot.majority() != @checksum { return none }
  proof votes_are_apart(ballot.votes, own, @checksum)
  Restoration { seat, snapshot: self, ballot }
}

proof fn votes_are_apart(votes: [Checksum?], a: Checksum, b: Checksum) {
  require a != b
  claim votes.count_of(a) + votes.count_of(b) <= votes.count(vote => vote is not none)

  if votes.size > 0 { votes_are_apart(votes[..votes.size - 1], a, b) }
}
