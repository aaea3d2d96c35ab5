// Judges a game's turns by their checksums. Each is either agreed or disputed, oldest first.
import ./ballot { Checksum }
import ./dispute { Dispute }
import ./reports { Reports }
import ./roster { Roster }
import ./search { Parts, Span }
import ./snapshot { Restoration, Snapshot }
import ./turns { Seat }

pub type Referee { pub readonly reports: Reports, pub readonly dispute: Dispute? = none }

pub fn Referee.new(players: Size) -> Referee { Referee { reports: Reports.new(players) } }

pub fn Referee.pauses_game(self) -> Bool { @dispute is some(dispute) and dispute.pauses_game() }

// Takes a player's checksum for the next turn that they have to report.
pub fn Referee.take_checksum(edit self, seat: Seat, checksum: Checksum, edit roster: Roster) {
  @reports.add(seat, checksum)
  @compare_checksums(edit roster)
}

// An answer that's no longer needed is ignored, since its dispute may have ended while it was sent.
pub fn Referee.take_parts(
  edit self,
  seat: Seat,
  turn: Size,
  span: Span,
  parts: Parts,
  edit roster: Roster,
) {
  if edit @dispute is some(dispute) and dispute.ballot.turn == turn {
    dispute.take_parts(seat, span, parts, edit roster)
  }
}

pub fn Referee.wants_snapshot(self, seat: Seat, turn: Size) -> Bool {
  @dispute is some(dispute) and dispute.ballot.turn == turn and dispute.wants_snapshot_from(seat)
}

// Returns the restorations that the caller has to send. A snapshot that's no longer wanted is
// ignored, since its dispute may have ended during the upload.
pub fn Referee.take_snapshot(
  edit self,
  seat: Seat,
  turn: Size,
  snapshot: Snapshot,
  edit roster: Roster,
) -> List<Restoration> {
  if not @wants_snapshot(seat, turn) { return [] }
  edit dispute = @dispute else panic("a snapshot is only wanted in a dispute")
  restorations = dispute.take_snapshot(seat, snapshot, edit roster)
  if not restorations.is_empty() { @dispute = none }
  for restoration in restorations { @reports.restart(restoration.seat, snapshot.checksum) }
  restorations
}

// Carries on without a player who is no longer in the roster.
pub fn Referee.drop_player(edit self, seat: Seat, edit roster: Roster) {
  if edit @dispute is some(dispute) { dispute.drop_player(seat, edit roster) }
  @compare_checksums(edit roster)
}

// Agrees on as many turns as it can, in order, and opens a dispute at the first that differs.
fn Referee.compare_checksums(edit self, edit roster: Roster) {
  present = roster.present()
  while @reports.ballot(present) is some(ballot) {
    checksum = ballot.consensus(present) else {
      if @dispute is none { @dispute = Dispute.open(ballot, edit roster) }
      return
    }

    @dispute = none
    @reports.agree(checksum)
    roster.tell_everyone(:agreed(ballot.turn))
  }
}
