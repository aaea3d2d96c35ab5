// A game's saved state, and the permission to overwrite a player's state with it.
import sha256
import ./ballot { Ballot, Checksum, votes_are_apart }
import ./turns { Seat }

pub type Snapshot { pub readonly bytes: Frozen<List<u8>>, pub readonly checksum: Checksum }
  claim @checksum == sha256.sha256(@bytes.value)

pub fn Snapshot.new(take bytes: List<u8>) -> Snapshot {
  checksum = sha256.sha256(bytes)
  Snapshot { bytes: Frozen.of(bytes), checksum }
}

// A `restore` message can't be made without one of these.
pub type Restoration {
  pub readonly seat: Seat,
  pub readonly snapshot: Snapshot,
  pub readonly ballot: Ballot,
  pub readonly is_rejoin: Bool = false,
}
  claim @ballot.is_won_by(@snapshot.checksum)
  claim @is_rejoin or (@ballot.votes.get(@seat) is some(some(own)) and own != @snapshot.checksum)

pub fn Snapshot.restoration_for(self, seat: Seat, ballot: Ballot) -> Restoration? {
  claim (result is not none)
    == (ballot.is_won_by(@checksum) and ballot.votes[seat] is some(own) and own != @checksum)
  claim if result is some(restoration) {
    restoration.seat == seat
      and restoration.snapshot == self
      and restoration.ballot == ballot
      and not restoration.is_rejoin
  }

  own = try ballot.votes[seat]

  if own == @checksum or ballot.majority() != @checksum { return none }
  Restoration { seat, snapshot: self, ballot }
}

// A player who asked to rejoin is restored whatever they reported.
pub fn Snapshot.rejoin_for(self, seat: Seat, ballot: Ballot) -> Restoration? {
  claim (result is not none) == ballot.is_won_by(@checksum)
  claim if result is some(restoration) {
    restoration.seat == seat
      and restoration.snapshot == self
      and restoration.ballot == ballot
      and restoration.is_rejoin
  }

  if ballot.majority() != @checksum { return none }
  Restoration { seat, snapshot: self, ballot, is_rejoin: true }
}

// In a repair, fewer players have the state that's overwritten than the one that replaces it.
pub proof fn overwrites_a_minority(restoration: Restoration) {
  require not restoration.is_rejoin

  votes = restoration.ballot.votes
  claim votes.count_of(votes[restoration.seat]) < votes.count_of(restoration.snapshot.checksum)

  if votes[restoration.seat] is some(own) {
    votes_are_apart(votes, own, restoration.snapshot.checksum)
  }
}
