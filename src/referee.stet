// Judges a game's turns by their checksums. Each is either agreed or disputed, oldest first.
import ./ballot { Ballot, Checksum }
import ./dispute { Dispute, restores_the_odd }
import ./reports { Reports }
import ./roster { Roster, is_by_seat }
import ./search { Parts, Span }
import ./snapshot { Restoration, Snapshot }
import ./turns { Seat }

pub type Referee { pub readonly reports: Reports, pub readonly dispute: Dispute? = none }

// There's a dispute exactly when all who are present have reported the oldest turn that isn't
// agreed. It's about what they reported, and they differ, or else that turn would be agreed.
pub spec fn Referee.is_up_to_date(self, is_present: [Bool]) -> Bool {
  @can_catch_up(is_present) and match @dispute {
    some(_) => @has_difference(is_present)
    none => not @has_all_votes(is_present) or not is_present.has(true)
  }
}

// What's still true just after a report or a departure.
pub spec fn Referee.can_catch_up(self, is_present: [Bool]) -> Bool {
  @reports.seats() == is_present.size
    and if @dispute is some(dispute) {
      is_present.has(true) and @has_all_votes(is_present) and @reports.is_counted_in(dispute.ballot)
    }
}

// The players disagree, and no checksum has more than half of the reports. This looks only at what
// was reported, and not at whether a dispute is recorded.
pub spec fn Referee.is_deadlocked(self, is_present: [Bool]) -> Bool {
  votes = @reports.first_votes()
  @has_all_votes(is_present) and @has_difference(is_present) and every checksum: Checksum {
    2 * votes.count_of(checksum) <= votes.count(vote => vote is not none)
  }
}

// If those who are present now differed before, the same turn is still open, with the same votes.
pub spec fn Referee.keeps_votes(self, before: Referee, is_present: [Bool]) -> Bool {
  if before.has_all_votes(is_present) and before.has_difference(is_present) {
    @reports.last_agreed == before.reports.last_agreed
      and @reports.first_votes() == before.reports.first_votes()
  }
}

pub spec fn Referee.has_all_votes(self, is_present: [Bool]) -> Bool {
  every seat in 0..is_present.size {
    if is_present[seat] { @reports.first_vote(seat) is not none }
  }
}

spec fn Referee.has_difference(self, is_present: [Bool]) -> Bool {
  any a in 0..is_present.size {
    any b in 0..is_present.size {
      is_present[a] and is_present[b] and @reports.first_vote(a) != @reports.first_vote(b)
    }
  }
}

pub fn Referee.new(players: Size) -> Referee { Referee { reports: Reports.new(players) } }

pub fn Referee.pauses_game(self) -> Bool { @dispute is some(dispute) and dispute.pauses_game() }

// Takes a player's checksum for the next turn that they have to report.
pub fn Referee.take_checksum(edit self, seat: Seat, checksum: Checksum, edit roster: Roster) {
  proved require @is_up_to_date(roster.is_present) and roster.is_present.get(seat) == true
  claim @is_up_to_date(roster.is_present) and roster.is_present == old roster.is_present
  claim @keeps_votes(old self, roster.is_present)

  @reports.add(seat, checksum)
  @compare_checksums(edit roster)
}

// An answer that's no longer needed is ignored, since its dispute may have ended while it was sent.
pub fn Referee.take_parts(
  edit self,
  seat: Seat,
  turn: Size,
  span: Span,
  parts: Parts,
  edit roster: Roster,
) {
  proved require @is_up_to_date(roster.is_present)
  claim @is_up_to_date(roster.is_present) and roster.is_present == old roster.is_present

  if edit @dispute is some(dispute) and dispute.ballot.turn == turn {
    dispute.take_parts(seat, span, parts, edit roster)
  }
}

// This player has been asked for a snapshot of this very turn, and hasn't answered.
pub spec fn Referee.has_asked(self, seat: Seat, turn: Int) -> Bool {
  @dispute is some(dispute) and dispute.donors.uploader == seat and dispute.ballot.turn == turn
}

pub spec fn Referee.is_answered_by(self, seat: Seat, turn: Int, snapshot: Snapshot) -> Bool {
  @has_asked(seat, turn)
    and @dispute is some(dispute)
    and dispute.ballot.is_won_by(snapshot.checksum)
}

pub fn Referee.wants_snapshot(self, seat: Seat, turn: Size) -> Bool {
  claim result == @has_asked(seat, turn)

  @dispute is some(dispute) and dispute.ballot.turn == turn and dispute.wants_snapshot_from(seat)
}

// Returns the restorations that the caller has to send. A snapshot that's no longer wanted is
// ignored, since its dispute may have ended during the upload.
pub fn Referee.take_snapshot(
  edit self,
  seat: Seat,
  turn: Size,
  snapshot: Snapshot,
  edit roster: Roster,
) -> List<Restoration> {
  proved require @is_up_to_date(roster.is_present)
  claim @is_up_to_date(roster.is_present) and roster.is_present == old roster.is_present
  claim @reports.last_agreed == old @reports.last_agreed
  claim if not (old self).has_asked(seat, turn) {
    result.is_empty() and identical(self, old self) and identical(roster, old roster)
  }

  claim is_by_seat(result)
  claim every restoration in result { (old @reports).is_counted_in(restoration.ballot) }
  claim if (old self).is_answered_by(seat, turn, snapshot) {
    old @dispute is some(dispute)
      and restores_the_odd(result, dispute.ballot, snapshot, roster.is_present)
      and identical(roster, old roster)
  }

  if not @wants_snapshot(seat, turn) { return [] }
  edit dispute = @dispute else panic("a snapshot is only wanted in a dispute")
  restorations = dispute.take_snapshot(seat, snapshot, edit roster)
  if not restorations.is_empty() { @dispute = none }
  for restoration in restorations { @reports.restart(restoration.seat, snapshot.checksum) }
  restorations
}

// Carries on without a player who is no longer in the roster.
pub fn Referee.drop_player(edit self, seat: Seat, edit roster: Roster) {
  proved require @can_catch_up(roster.is_present)
  claim @is_up_to_date(roster.is_present) and roster.is_present == old roster.is_present
  claim @keeps_votes(old self, roster.is_present)

  if edit @dispute is some(dispute) { dispute.drop_player(seat, edit roster) }
  @compare_checksums(edit roster)
}

// Agrees on as many turns as it can, in order, and opens a dispute at the first that differs.
fn Referee.compare_checksums(edit self, edit roster: Roster) {
  proved require @can_catch_up(roster.is_present)
  claim @is_up_to_date(roster.is_present) and roster.is_present == old roster.is_present
  claim @keeps_votes(old self, roster.is_present)

  present = roster.present()
  while @reports.ballot(present) is some(ballot) {
    // The prover finds these by itself, but only in its longer search.
    invariant @can_catch_up(roster.is_present) and roster.is_present == old roster.is_present
    invariant @keeps_votes(old self, roster.is_present)

    checksum = ballot.consensus(present) else {
      // There's no consensus, so someone differs from the first player who is present.
      prove any seat in present { @reports.first_vote(seat) != @reports.first_vote(present[0]) }
      prove @has_all_votes(roster.is_present),
        @has_difference(roster.is_present),
        roster.is_present.has(true)
      if @dispute is none { @dispute = Dispute.open(ballot, edit roster) }
      return
    }

    prove is_unanimous(ballot, roster.is_present)
    @dispute = none
    @reports.agree(checksum)
    roster.tell_everyone(:agreed(ballot.turn))
    if ballot.majority() != checksum { release_dissenters(ballot, checksum, edit roster) }
  }
}

// No majority outvoted these players, so a rejoin mustn't overwrite them.
fn release_dissenters(ballot: Ballot, agreed: Checksum, edit roster: Roster) {
  for seat, vote in ballot.votes {
    if roster.away.has(seat) and vote is some(own) and own != agreed { roster.release(seat) }
  }
}

pub spec fn is_unanimous(ballot: Ballot, is_present: [Bool]) -> Bool {
  ballot.votes.size == is_present.size and any checksum: Checksum {
    every seat in 0..is_present.size {
      if is_present[seat] { ballot.votes[seat] == checksum }
    }
  }
}

// Nobody has come back.
pub spec fn is_among(remain: [Bool], were_present: [Bool]) -> Bool {
  remain.size == were_present.size
    and every seat in 0..remain.size { were_present[seat] or not remain[seat] }
}
