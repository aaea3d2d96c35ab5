// The ways to leave a game.
part of game

// Why a player stops being present, and what they're told. If they `may_return` and have a key that
// works, their seat is held.
table Departure   | farewell: Farewell? | may_return: Bool {
  lost_connection | none                | true
  replaced        | :replaced           | true
  timeout         | :timeout            | true
  left            | :left               | false
  bad_request     | :bad_request        | false
  restore_failed  | :restore_failed     | false
  unstable        | :unstable           | false
}

// Call this when a player's connection is lost. The commands that were accepted from them are still
// played.
pub fn Game.disconnect(edit self, seat: Seat) {
  require @roster.is_present.get(seat) == true
  claim if not (old @passes)[seat].is_valid() {
    @turns.lanes[seat].waiting.last()?.action == :leave
  }

  @see_off(seat, :lost_connection)
}

// Removes one player, and then any whom that shows to be unstable.
fn Game.see_off(edit self, seat: Seat, departure: Departure) {
  proved require departure is not :unstable
  claim @only_loses_players(old self)

  @remove(seat, departure)
  @dismiss_unstable()
}

// The unstable go last, so one who is also late is timed out, and may keep their seat.
fn Game.time_out_late_players(edit self) {
  claim @only_loses_players(old self)

  @dismiss_overdue()
  @dismiss_stragglers()
  @dismiss_unstable()
}

// Times out those who have taken longer than the patience over an answer.
fn Game.dismiss_overdue(edit self) {
  claim @only_loses_players(old self)

  for seat in @roster.present() {
    invariant @only_loses_players(old self)

    @debts[seat].tick(@owed_by(seat), @timing.turn)
    if @debts[seat].is_overdue(@timing.patience) { @remove(seat, :timeout) }
  }
}

// The unstable go once a dispute's searches are over. Only an answer to a probe or a departure can
// end those.
fn Game.dismiss_unstable(edit self) {
  claim before Turns.book(_, player, _, action) {
    action is :leave and last Dispute.unstable_player returned some(unstable) and unstable == player
  }

  claim @only_loses_players(old self)

  while @referee.dispute?.unstable_player(@roster) is some(seat) {
    invariant old @referee.dispute is not none or @referee.dispute is none
    invariant @only_loses_players(old self)

    @remove(seat, :unstable)
  }
}

// Every player who stops being present goes through here.
fn Game.remove(edit self, seat: Seat, departure: Departure) {
  require @roster.is_present.get(seat) == true
  proved require if departure.farewell == :unstable { @is_unstable(seat) }
  claim @roster.is_present == (old @roster.is_present).with_item_at(seat, false)
  claim @only_loses_players(old self)
  claim @referee.spares_nonvoters(old @referee, @roster, old @roster)
  claim if departure.may_return and (old @passes)[seat].is_valid() {
    @holds_if_nonvoter(old self, seat)
  } else {
    @turns.lanes[seat].waiting.last()?.action == :leave
  }

  claim before Turns.book(_, player, _, action) {
    player == seat
      and action is :leave
      and Turns.book never called
      and Dispute.unstable_player never called
  }

  if departure.farewell is some(farewell) { @roster.say_bye(seat, farewell) }
  @roster.remove(seat)
  if departure.may_return and @passes[seat].is_valid() {
    @roster.hold(seat)
    @links[seat] = Link.new()
    @debts[seat] = Debts.new()
  } else {
    @roster.tell_everyone(:gone(seat))
    _ = @turns.book(seat, @turns.last_sealed + 1, :leave)
  }

  @referee.drop_player(seat, edit @roster, edit @turns)
}

// Call this when a player who is waiting to rejoin loses their connection.
pub fn Game.stop_waiting(edit self, seat: Seat) {
  require @roster.is_waiting.get(seat) == true

  @roster.set_waiting(seat, false)
  @referee.drop_player(seat, edit @roster, edit @turns)
}

// A player who is waiting to rejoin has nothing to say, so any request gives up their seat.
pub fn Game.interrupt_wait(edit self, seat: Seat, request: Request) {
  require @roster.is_waiting.get(seat) == true

  @roster.turn_away(seat, if request is :leave { :left } else { :bad_request })
  @roster.release(seat)
  @referee.drop_player(seat, edit @roster, edit @turns)
}

// This also books the leaving of all who were released since the last tick.
fn Game.end_long_absences(edit self) {
  claim @roster.is_waiting == old @roster.is_waiting

  for seat, age in copy @roster.away {
    may_return = age < @timing.hold and @passes[seat].is_valid()
    if not (@roster.is_waiting[seat] or may_return) { @roster.release(seat) }
  }

  @roster.age_absences(@timing.turn)
  for seat in @roster.take_lapsed() { _ = @turns.book(seat, @turns.last_sealed + 1, :leave) }
}

// Nobody has come back, a difference between those who remain is still open, and nothing has been
// booked for those who were already absent. This carries through any number of departures.
spec fn Game.only_loses_players(self, before: Game) -> Bool {
  is_among(@roster.is_present, before.roster.is_present)
    and @referee.keeps_difference(before.referee, @roster.is_present)
    and @turns.lanes.size == before.turns.lanes.size
    and every seat in 0..@turns.lanes.size {
      before.roster.is_present.get(seat) == true or @turns.lanes[seat] == before.turns.lanes[seat]
    }
}

spec fn is_among(remain: [Bool], were_present: [Bool]) -> Bool {
  remain.size == were_present.size
    and every seat in 0..remain.size { were_present[seat] or not remain[seat] }
}

// This seat is held, if its player had no vote on an open turn.
spec fn Game.holds_if_nonvoter(self, before: Game, seat: Seat) -> Bool {
  if before.referee.reports.first_vote(seat) is none {
    @roster.away.has(seat) and @referee.reports.first_vote(seat) is none
  }
}

// What was really reported for the disputed turn outvotes this player, who was restored to three of
// the 100 turns before it.
spec fn Game.is_unstable(self, seat: Seat) -> Bool {
  @referee.dispute is some(dispute)
    and @referee.reports.is_counted_in(dispute.ballot)
    and dispute.ballot.outvotes(seat, @roster.is_present)
    and @roster.restores_before(seat, dispute.ballot.turn) >= 3
}
