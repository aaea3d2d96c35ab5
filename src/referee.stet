// Judges a game's turns by their checksums, oldest first. One that can't be agreed yet is reviewed.
import ./ballot { Ballot, Checksum }
import ./debts { Debt }
import ./donors { restorations_from, restores_all_in_need }
import ./reports { Reports }
import ./restores { Restores }
import ./review { Review }
import ./roster { Roster, is_by_seat }
import ./search { Parts, Span }
import ./seats { Seats }
import ./snapshot { Restoration, Snapshot }
import ./turns { Seat, Turns }

pub type Referee {
  pub readonly reports: Reports,
  pub readonly review: Review? = none,
  pub readonly restores: Restores = Restores.new(),

  // Who was asked to upload which turn, and hasn't begun. An ask outlasts its review.
  asks: Set<(Seat, Size)> = Set(),
}
  claim every method except [take_snapshot] { identical(@restores, old @restores) }

// The oldest unagreed turn is under review exactly when all who are present have reported it, and
// that's a dispute exactly when they differ.
pub spec fn Referee.is_up_to_date(self, is_present: [Bool]) -> Bool {
  @is_consistent(is_present) and match @review {
    some(review) => (review.dispute is not none) == @has_difference(is_present)
    none => not @has_all_votes(is_present) or not is_present.has(true)
  }
}

// What's still true just after a report or a departure.
pub spec fn Referee.is_consistent(self, is_present: [Bool]) -> Bool {
  @reports.seats() == is_present.size
    and if @review is some(review) {
      @has_all_votes(is_present)
        and @reports.is_counted_in(review.ballot)
        and if review.dispute is none {
          not @has_difference(is_present)
        } else {
          is_present.has(true)
        }
    }
}

// The players disagree, and no checksum has more than half of the reports. This looks only at what
// was reported, and not at whether a dispute is recorded.
pub spec fn Referee.is_deadlocked(self, is_present: [Bool]) -> Bool {
  votes = @reports.first_votes()
  @has_all_votes(is_present) and @has_difference(is_present) and every checksum: Checksum {
    2 * votes.count_of(checksum) <= votes.count(vote => vote is not none)
  }
}

// If those who are present now differed before, the same turn is still open, with the same votes.
pub spec fn Referee.keeps_votes(self, before: Referee, is_present: [Bool]) -> Bool {
  if before.has_all_votes(is_present) and before.has_difference(is_present) {
    @reports.last_agreed == before.reports.last_agreed
      and @reports.first_votes() == before.reports.first_votes()
  }
}

// If two who are present now had reported the oldest turn differently, no report has changed.
pub spec fn Referee.keeps_difference(self, before: Referee, is_present: [Bool]) -> Bool {
  every a in 0..is_present.size {
    every b in 0..is_present.size {
      if is_present[a]
          and is_present[b]
          and before.reports.first_vote(a) is some(ours)
          and before.reports.first_vote(b) is some(theirs)
          and ours != theirs {
        identical(@reports, before.reports)
      }
    }
  }
}

pub spec fn Referee.has_all_votes(self, is_present: [Bool]) -> Bool {
  every seat in 0..is_present.size {
    if is_present[seat] { @reports.first_vote(seat) is not none }
  }
}

spec fn Referee.has_difference(self, is_present: [Bool]) -> Bool {
  any a in 0..is_present.size {
    any b in 0..is_present.size {
      is_present[a] and is_present[b] and @reports.first_vote(a) != @reports.first_vote(b)
    }
  }
}

// A turn that isn't disputed is only held back while someone is rejoining, or the game is over.
pub spec fn Referee.is_awaited(self, roster: Roster) -> Bool {
  if @review is some(review) and review.dispute is none {
    roster.seats.has_rejoiner() or not roster.presence().has(true)
  }
}

// Nobody who is away, and has no vote on an open turn, has lost their seat.
pub spec fn Referee.spares_nonvoters(
  self,
  before: Referee,
  roster: Roster,
  earlier: Roster,
) -> Bool {
  every seat: Seat {
    if earlier.seats.is_held(seat) and before.reports.first_vote(seat) is none {
      roster.seats.is_held(seat) and @reports.first_vote(seat) is none
    }
  }
}

pub fn Referee.new(players: Size) -> Referee {
  claim result.restores.entries.is_empty()

  Referee { reports: Reports.new(players) }
}

pub fn Referee.pauses_game(self) -> Bool { @review is some(review) and review.pauses_game() }

pub fn Referee.owed_by(self, seat: Seat) -> List<Debt> { @review?.owed_by(seat) else [] }

// Takes a player's checksum for the next turn that they have to report.
pub fn Referee.take_checksum(
  edit self,
  seat: Seat,
  checksum: Checksum,
  edit roster: Roster,
  edit turns: Turns,
) {
  proved require @is_up_to_date(roster.presence()) and roster.presence().get(seat) == true
  claim @is_up_to_date(roster.presence()) and roster.keeps_presence(old roster)
  claim @keeps_votes(old self, roster.presence()) and @is_awaited(roster)

  @reports.add(seat, checksum)
  @judge(edit roster, edit turns)
}

// An answer that's no longer needed is ignored, since its dispute may have ended while it was sent.
pub fn Referee.take_parts(
  edit self,
  seat: Seat,
  turn: Size,
  span: Span,
  parts: Parts,
  edit roster: Roster,
) {
  proved require @is_up_to_date(roster.presence())
  claim @is_up_to_date(roster.presence()) and identical(roster.seats, old roster.seats)

  if edit @review is some(review) and review.ballot.turn == turn {
    review.take_parts(seat, span, parts, edit roster)
    @ask_for_snapshot(edit roster)
  }
}

fn Referee.ask_for_snapshot(edit self, edit roster: Roster) {
  edit review = @review else return
  donor = review.next_donor(roster, @restores) else return
  @asks.add((donor, review.ballot.turn))
  roster.ask_for_snapshot(donor, review.ballot.turn)
}

// This player was asked for a snapshot of a turn after `turn`, and hasn't begun it.
pub fn Referee.has_ask_after(self, seat: Seat, turn: Int) -> Bool {
  @asks.any(ask => ask.0 == seat and ask.1 > turn)
}

// Returns true just once for each time that a player was asked for a snapshot.
pub fn Referee.take_ask(edit self, seat: Seat, turn: Size) -> Bool {
  @asks.swap_remove((seat, turn))
}

// This player has been asked for a snapshot of this very turn, and hasn't answered.
pub spec fn Referee.has_asked(self, seat: Seat, turn: Int) -> Bool {
  @review is some(review) and review.donors.uploader == seat and review.ballot.turn == turn
}

pub spec fn Referee.is_answered_by(self, seat: Seat, turn: Int, snapshot: Snapshot) -> Bool {
  @has_asked(seat, turn) and @review is some(review) and review.ballot.is_won_by(snapshot.checksum)
}

pub fn Referee.wants_snapshot(self, seat: Seat, turn: Size) -> Bool {
  claim result == @has_asked(seat, turn)

  @review?.donors.uploader == seat and @review?.ballot.turn == turn
}

// Takes a snapshot that was asked for, and returns the restorations that the caller has to send. If
// it isn't the majority's there are none, and the next donor is asked.
pub fn Referee.take_snapshot(
  edit self,
  seat: Seat,
  snapshot: Snapshot,
  edit roster: Roster,
  edit turns: Turns,
) -> List<Restoration> {
  proved require @is_up_to_date(roster.presence()) and @is_awaited(roster)
  proved require roster.presence().get(seat) == true
  claim @is_up_to_date(roster.presence()) and @is_awaited(roster)
  claim is_by_seat(result)
  claim @restores.only_adds(old @restores, result)
  claim every restoration in result { (old @reports).is_counted_in(restoration.ballot) }
  claim if result.is_empty() {
    roster.keeps_presence(old roster) and @keeps_votes(old self, roster.presence())
  } else {
    @reports.last_agreed == old @reports.last_agreed
      and not (old self).is_deadlocked((old roster).presence())
  }

  claim if (old @review)?.ballot is some(ballot) and ballot.is_won_by(snapshot.checksum) {
    restores_all_in_need(result, ballot, snapshot, old roster)
      and not result.is_empty()
      and roster.only_adds_notices(old roster)
      and every restoration in result { roster.presence().get(restoration.seat) == true }
  }

  edit review = @review else panic("nobody asked for this snapshot")
  restorations = restorations_from(snapshot, review.ballot, roster)
  if restorations.is_empty() {
    review.drop_donor(seat, edit roster)
    @judge(edit roster, edit turns)
    return []
  }

  @review = none
  @restores.record(restorations)
  for restoration in restorations { @reports.restart(restoration.seat, snapshot.checksum) }
  roster.readmit_rejoiners()
  restorations
}

// Carries on without a player who is no longer present, or no longer rejoining.
pub fn Referee.drop_player(edit self, seat: Seat, edit roster: Roster, edit turns: Turns) {
  proved require @is_consistent(roster.presence())
  claim @is_up_to_date(roster.presence()) and roster.keeps_presence(old roster)
  claim @keeps_difference(old self, roster.presence()) and @is_awaited(roster)
  claim @spares_nonvoters(old self, roster, old roster)

  @asks.retain(ask => ask.0 != seat)
  if edit @review is some(review) { review.drop_player(seat, edit roster) }
  @judge(edit roster, edit turns)
}

// Every report, departure and false snapshot ends here. No restore can need a turn once it's
// agreed.
fn Referee.judge(edit self, edit roster: Roster, edit turns: Turns) {
  proved require @is_consistent(roster.presence())

  @compare_checksums(edit roster)
  @ask_for_snapshot(edit roster)
  turns.forget_through(@reports.last_agreed)
}

// Agrees on as many turns as it can, in order. It stops at the first that differs, or that can
// bring back those who are rejoining.
fn Referee.compare_checksums(edit self, edit roster: Roster) {
  proved require @is_consistent(roster.presence())
  claim @is_up_to_date(roster.presence()) and roster.keeps_presence(old roster)
  claim @keeps_difference(old self, roster.presence()) and @is_awaited(roster)
  claim @spares_nonvoters(old self, roster, old roster)

  // A turn only counts as agreed, or is said to be, if all who are present reported one checksum.
  claim before Reports.agree(reports, agreed) {
    last Seats.present returned present
      and every seat in present { reports.first_vote(seat) == agreed }
  }

  claim before Roster.say_agreed(told, turn) {
    last Reports.ballot returned some(ballot)
      and ballot.turn == turn
      and is_unanimous(ballot, told.presence())
  }

  present = roster.seats.present()
  while @reports.ballot(present) is some(ballot) {
    // The prover finds these by itself, but only in its longer search.
    invariant @is_consistent(roster.presence()) and roster.keeps_presence(old roster)
    invariant @keeps_difference(old self, roster.presence())
    invariant @spares_nonvoters(old self, roster, old roster)

    checksum = ballot.consensus(present) else {
      // There's no consensus, so someone differs from the first player who is present.
      prove any seat in present { @reports.first_vote(seat) != @reports.first_vote(present[0]) }
      prove @has_all_votes(roster.presence()),
        @has_difference(roster.presence()),
        roster.presence().has(true)
      if @review is none { @review = Review.disputed(ballot, edit roster) }
      return
    }

    prove is_unanimous(ballot, roster.presence())
    has_majority = ballot.majority() == checksum
    @review = if has_majority { @review_for_rejoiners(ballot, present, edit roster) } else { none }
    if @review is not none { return }

    had_majority = has_majority or @reports.is_oldest_restored
    @reports.agree(checksum)
    roster.say_agreed(ballot.turn)
    if not had_majority { release_dissenters(ballot, checksum, edit roster) }
  }
}

// Holds a unanimous turn back if anyone is rejoining, and someone may still supply its snapshot. A
// review that has begun goes on from whoever was last asked.
fn Referee.review_for_rejoiners(
  self,
  ballot: Ballot,
  present: [Seat],
  edit roster: Roster,
) -> Review? {
  claim roster.keeps_presence(old roster)
  claim if result is some(review) {
    review.ballot == (@review?.ballot else ballot)
      and review.dispute is none
      and roster.seats.has_rejoiner()
  }

  if not roster.seats.has_rejoiner() { return none }
  var review = @review else Review.new(ballot, present)
  if review.donors.is_empty() {
    roster.turn_away_rejoiners()
    return none
  }

  review.end_dispute()
  review
}

// No majority outvoted these players, so a rejoin mustn't overwrite them.
fn release_dissenters(ballot: Ballot, agreed: Checksum, edit roster: Roster) {
  claim roster.keeps_presence(old roster)
  claim every seat: Seat {
    if (old roster.seats).is_held(seat) {
      roster.seats.is_held(seat) or ballot.votes.get(seat) is some(some(_))
    }
  }

  for seat, vote in ballot.votes {
    if roster.seats.is_held(seat) and vote is some(own) and own != agreed { roster.end_hold(seat) }
  }
}

spec fn is_unanimous(ballot: Ballot, is_present: [Bool]) -> Bool {
  ballot.votes.size == is_present.size and any checksum: Checksum {
    every seat in 0..is_present.size {
      if is_present[seat] { ballot.votes[seat] == checksum }
    }
  }
}
