// A turn that everyone present has reported, but that can't be agreed until someone has been sent
// its snapshot. Either the players differ, or they agree and someone is rejoining.
import ./ballot { Ballot, Checksum }
import ./debts { Debt }
import ./dispute { Dispute }
import ./donors { Donors }
import ./restores { Restores }
import ./roster { Roster }
import ./search { Parts, Span }
import ./turns { Seat }

pub type Review {
  pub readonly ballot: Ballot,
  pub readonly donors: Donors,
  // There's one for as long as those who are present differ.
  pub readonly dispute: Dispute? = none,
}
  claim every method { @ballot == old @ballot }
  claim every method except [end_dispute] { (@dispute is none) == (old @dispute is none) }

pub fn Review.new(ballot: Ballot, present: [Seat]) -> Review {
  Review { ballot, donors: Donors.new(ballot, present) }
}

pub fn Review.disputed(ballot: Ballot, edit roster: Roster) -> Review {
  claim result.ballot == ballot and result.dispute is not none

  // The game isn't paused if someone is there to supply a majority's snapshot.
  claim every seat in 0..roster.presence().size {
    if roster.presence()[seat]
        and ballot.votes.get(seat) is some(some(vote))
        and ballot.is_won_by(vote) {
      not result.pauses_game()
    }
  }

  present = roster.seats.present()
  donors = Donors.new(ballot, present)
  roster.tell_everyone(:diverged(ballot.turn))
  if donors.is_empty() { roster.tell_everyone(:paused(ballot.turn)) }

  // Without a majority nobody is known to be right, but it still helps to know what differs.
  witness = donors.first() else present[0]
  Review { ballot, donors, dispute: Dispute.open(ballot, witness, edit roster) }
}

pub fn Review.end_dispute(edit self) { @dispute = none }

pub fn Review.pauses_game(self) -> Bool {
  claim if @dispute is not none and every checksum: Checksum { not @ballot.is_won_by(checksum) } {
    result
  }

  @dispute is not none and (@donors.is_empty() or @ballot.majority() is none)
}

pub fn Review.owed_by(self, seat: Seat) -> List<Debt> {
  if @donors.uploader == seat { return [:snapshot(@ballot.turn)] }
  @dispute?.owed_by(@ballot.turn, seat) else []
}

pub fn Review.take_parts(edit self, seat: Seat, span: Span, parts: Parts, edit roster: Roster) {
  if edit @dispute is some(dispute) {
    dispute.take_parts(@ballot.turn, seat, span, parts, edit roster)
  }
}

// An odd player who has to be dismissed now, in place of another restore.
pub fn Review.unstable_player(self, roster: Roster, restores: Restores) -> Seat? {
  claim if result is some(seat) {
    @dispute is not none
      and roster.presence().get(seat) == true
      and restores.count_before(seat, @ballot.turn) >= 3
      and @ballot.outvotes(seat, roster.presence())
  }

  if (try @dispute).is_searching() { return none }
  majority = try @ballot.majority()
  present = roster.seats.present()
  witness = try present.first_where(seat => @ballot.votes[seat] == majority)
  odd = @ballot.differing_from(witness, present)
  odd.first_where(seat => restores.are_used_up(seat, @ballot.turn))
}

// Returns a donor whom the caller has to ask now. This waits for the searches, since a restore
// destroys the state that they ask about. It also waits for the unstable to be dismissed, since
// they may be the only ones who differ.
pub fn Review.next_donor(edit self, roster: Roster, restores: Restores) -> Seat? {
  if @donors.uploader is not none or @donors.is_empty() { return none }
  if @dispute?.is_searching() == true or @unstable_player(roster, restores) is not none {
    return none
  }

  @donors.choose()
}

// Carries on without a player who is no longer present.
pub fn Review.drop_player(edit self, seat: Seat, edit roster: Roster) {
  claim roster.keeps_presence(old roster)

  if edit @dispute is some(dispute) { dispute.drop_player(@ballot, seat, edit roster) }
  if @donors.has(seat) { @drop_donor(seat, edit roster) }
}

// Call this when a donor has gone, or has sent a snapshot that isn't the majority's.
pub fn Review.drop_donor(edit self, seat: Seat, edit roster: Roster) {
  claim roster.keeps_presence(old roster)

  @donors.remove(seat)
  if @dispute is none or not @donors.is_empty() { return }
  roster.tell_everyone(:paused(@ballot.turn))

  // If the majority have all gone, those who are rejoining may yet get a later turn from the rest.
  if roster.seats.present().any(other => @ballot.votes[other] == @ballot.votes[seat]) {
    roster.turn_away_rejoiners()
  }
}
