// The ways to leave a game.
part of game

// Why a player stops being present, and what they're told. If they `may_return` and have a key that
// works, their seat is held.
table Departure   | farewell: Farewell? | may_return: Bool {
  lost_connection | none                | true
  replaced        | :replaced           | true
  timeout         | :timeout            | true
  left            | :left               | false
  bad_request     | :bad_request        | false
  restore_failed  | :restore_failed     | false
  unstable        | :unstable           | false
}

// Call this when a player's connection is lost. The commands that were accepted from them are still
// played.
pub fn Game.disconnect(edit self, seat: Seat) {
  require @roster.seats.is_present(seat)
  claim if not (old @passes)[seat].is_valid() {
    @turns.lanes[seat].waiting.last()?.action == :leave
  }

  @see_off(seat, :lost_connection)
}

// Removes one player, and then the unstable, in case that has ended a dispute's last search.
fn Game.see_off(edit self, seat: Seat, departure: Departure) {
  proved require departure is not :unstable
  claim @only_loses_players(old self)

  @remove(seat, departure)
  @dismiss_unstable()
}

// The unstable go last, so one who is also late is timed out, and may keep their seat.
fn Game.time_out_late_players(edit self) {
  claim @only_loses_players(old self)

  @dismiss_overdue()
  @dismiss_stragglers()
  @dismiss_unstable()
}

// Times out those who have taken longer than the patience over an answer.
fn Game.dismiss_overdue(edit self) {
  claim @only_loses_players(old self)

  for seat in @roster.seats.present() {
    invariant @only_loses_players(old self)

    @debts[seat].tick(@owed_by(seat), @timing.turn)
    if @debts[seat].is_overdue(@timing.patience) { @remove(seat, :timeout) }
  }
}

// The unstable go once a dispute's searches are over. Only an answer to a probe or a departure can
// end those.
fn Game.dismiss_unstable(edit self) {
  claim before Turns.book(_, player, _, action) {
    action is :leave and last Review.unstable_player returned some(unstable) and unstable == player
  }

  claim @only_loses_players(old self)

  while @referee.review?.unstable_player(@roster, @referee.restores) is some(seat) {
    @remove(seat, :unstable)
  }
}

// Every player who stops being present goes through here.
fn Game.remove(edit self, seat: Seat, departure: Departure) {
  require @roster.seats.is_present(seat)
  proved require if departure.farewell == :unstable { @is_unstable(seat) }
  claim @roster.presence() == (old @roster).presence().with_item_at(seat, false)
  claim @only_loses_players(old self)
  claim @referee.spares_nonvoters(old @referee, @roster, old @roster)
  claim if departure.may_return and (old @passes)[seat].is_valid() {
    @holds_if_nonvoter(old self, seat)
  } else {
    @turns.lanes[seat].waiting.last()?.action == :leave
  }

  claim before Turns.book(_, player, _, action) {
    player == seat
      and action is :leave
      and Turns.book never called
      and Review.unstable_player never called
  }

  if departure.farewell is some(farewell) { @roster.say_bye(seat, farewell) }
  is_held = departure.may_return and @passes[seat].is_valid()
  @roster.remove(seat, is_held)
  if is_held {
    @links[seat] = Link.new()
    @debts[seat] = Debts.new()
    @grace_clocks[seat].reset()
  } else {
    _ = @turns.book(seat, @turns.last_sealed + 1, :leave)
  }

  @referee.drop_player(seat, edit @roster, edit @turns)
}

// Call this when a player who is waiting to rejoin loses their connection.
pub fn Game.stop_waiting(edit self, seat: Seat) {
  require @roster.seats.is_rejoining(seat)

  @roster.end_rejoin(seat, farewell: none)
  @referee.drop_player(seat, edit @roster, edit @turns)
}

// A player who is waiting to rejoin has nothing to say, so any request gives up their seat.
pub fn Game.interrupt_wait(edit self, seat: Seat, request: Request) {
  require @roster.seats.is_rejoining(seat)

  @roster.end_rejoin(seat, if request is :leave { :left } else { :bad_request })
  @roster.end_hold(seat)
  @referee.drop_player(seat, edit @roster, edit @turns)
}

// This also books the leaving of all whose holds have ended since the last tick.
fn Game.end_long_absences(edit self) {
  claim @roster.keeps_presence(old @roster)
  claim every seat: Seat {
    @roster.seats.is_rejoining(seat) == (old @roster.seats).is_rejoining(seat)
  }

  for seat, age in copy @roster.seats.holds {
    may_return = age < @timing.hold and @passes[seat].is_valid()
    if not (@roster.seats.is_rejoining(seat) or may_return) { @roster.end_hold(seat) }
  }

  @roster.age_holds(@timing.turn)
  for seat in @roster.take_leavers() { _ = @turns.book(seat, @turns.last_sealed + 1, :leave) }
}

// Nobody has come back, a difference between those who remain is still open, and nothing has been
// booked for those who were already absent. This carries through any number of departures.
spec fn Game.only_loses_players(self, before: Game) -> Bool {
  is_among(@roster.presence(), before.roster.presence())
    and @referee.keeps_difference(before.referee, @roster.presence())
    and @turns.lanes.size == before.turns.lanes.size
    and every seat in 0..@turns.lanes.size {
      before.roster.presence().get(seat) == true or @turns.lanes[seat] == before.turns.lanes[seat]
    }
}

spec fn is_among(remain: [Bool], were_present: [Bool]) -> Bool {
  remain.size == were_present.size
    and every seat in 0..remain.size { were_present[seat] or not remain[seat] }
}

// This seat is held, if its player had no vote on an open turn.
spec fn Game.holds_if_nonvoter(self, before: Game, seat: Seat) -> Bool {
  if before.referee.reports.first_vote(seat) is none {
    @roster.seats.is_held(seat) and @referee.reports.first_vote(seat) is none
  }
}

// What was really reported for the disputed turn outvotes this player, who was restored to three of
// the 100 turns before it.
spec fn Game.is_unstable(self, seat: Seat) -> Bool {
  @referee.review is some(review)
    and review.dispute is not none
    and @referee.reports.is_counted_in(review.ballot)
    and review.ballot.outvotes(seat, @roster.presence())
    and @referee.restores.count_before(seat, review.ballot.turn) >= 3
}
