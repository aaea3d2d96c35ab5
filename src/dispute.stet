// A turn whose checksums disagree.
import ./ballot { Ballot, Checksum }
import ./roster { Roster }

pub type Dispute { pub readonly ballot: Ballot }

pub fn Dispute.open(ballot: Ballot, edit roster: Roster) -> Dispute {
  dispute = Dispute { ballot }
  roster.tell_everyone(:diverged(ballot.turn))
  if dispute.pauses_game() { roster.tell_everyone(:paused(ballot.turn)) }
  dispute
}

pub fn Dispute.pauses_game(self) -> Bool {
  claim if every checksum: Checksum { not @ballot.is_won_by(checksum) } { result }

  @ballot.majority() is none
}
