// `--grace` times out a player who keeps the game waiting, sooner than `--patience` would.
//
// Each player has a clock. It runs while all of these are true, and otherwise stands still:
// - The game is held up by this player.
// - No snapshot excuses them.
// - The others can judge the game without them.
//
// It starts afresh when they report a turn or go away. An upload adds the time that it earns to the
// grace while it's on its way, and takes that time off the clock when it ends. The clock runs for
// every player, but only one who could rejoin is timed out by it.
part of game

// It's none until the game has waited for this player.
type GraceClock { waited: Duration? = none }

// Like a debt's age, the time counts from the first tick.
fn GraceClock.advance(edit self, elapsed: Duration) -> Duration {
  waited = if @waited is some(time) { time + elapsed } else { 0s }
  @waited = waited
  waited
}

fn GraceClock.wind_back(edit self, earned: Duration) {
  @waited = if @waited is some(time) and time >= earned { time - earned } else { none }
}

fn GraceClock.reset(edit self) { @waited = none }

fn Game.is_grace_running(self, seat: Seat) -> Bool {
  @is_held_up_by(seat) and not @is_excused_by_snapshot(seat) and @can_spare_stragglers()
}

fn Game.is_held_up_by(self, seat: Seat) -> Bool {
  not @has_room_for_turn()
    and not @referee.reports.has_reported_oldest(seat)
    and @roster.seats.present().any(other => @referee.reports.has_reported_oldest(other))
}

// A player has all of the patience to start on a snapshot.
fn Game.is_excused_by_snapshot(self, seat: Seat) -> Bool {
  // The server can't see when they start on a restore.
  is_being_restored = @debts[seat].time_for(:restore) is not none

  // An ask counts even if its turn has been agreed since. But once they've reported a turn that
  // could only be sealed after that, it isn't what holds them up.
  may_be_preparing_upload =
    @referee.has_ask_after(seat, @referee.reports.last_agreed - max_unagreed_turns)
  is_being_restored or may_be_preparing_upload or @debts[seat].is_upload_queued
}

// If the game can't, their reports may be what breaks a tie, or outvotes a wrong copy.
fn Game.can_spare_stragglers(self) -> Bool {
  claim if result {
    @has_heard_from_half() and every turn: Int { not @referee.reports.is_tied(turn) }
  }

  var remaining = 0, reported = 0
  for seat, state in @roster.seats.states {
    if state is :present | :away | :rejoining { remaining += 1 }
    if state is :present and @referee.reports.has_reported_oldest(seat) { reported += 1 }
  }

  2 * reported >= remaining and not @referee.reports.has_tie()
}

fn Game.could_rejoin(self, seat: Seat) -> Bool { @passes[seat].is_valid() and @timing.hold > 0s }

// Times out those who have kept the game waiting for too long, and could rejoin. Call it after
// `dismiss_overdue`, which may dismiss the last player who was waiting for them.
fn Game.dismiss_stragglers(edit self) {
  // The game was waiting for whoever is timed out, and all of their grace has been counted.
  claim before Game.remove(game, seat, departure) {
    departure is :timeout
      and game.is_waiting_for(seat)
      and game.grace_clocks[seat].waited is some(time)
      and time >= game.timing.grace
  }

  // Nobody is timed out while the others are too few to judge the game, or are tied on any turn.
  claim before Game.remove(game, _, _) {
    game.has_heard_from_half() and every turn: Int { not game.referee.reports.is_tied(turn) }
  }

  // Once they've all gone, each of them can still come back.
  claim @has_only_lost_returners(old self)
  claim @only_loses_players(old self)

  for seat in @roster.seats.present() {
    invariant @has_only_lost_returners(old self)

    if not @is_grace_running(seat) { continue }
    waited = @grace_clocks[seat].advance(@timing.turn)
    allowed = @timing.grace + (@debts[seat].time_for(:upload) else 0s)
    if waited >= allowed and @could_rejoin(seat) { @remove(seat, :timeout) }
  }
}

spec fn Game.is_waiting_for(self, seat: Seat) -> Bool {
  @turns.kept.size == 50
    and @referee.reports.first_vote(seat) is none
    and any other in 0..@roster.presence().size {
      @roster.presence()[other] and @referee.reports.first_vote(other) is not none
    }
}

// At least half of the seats that haven't left are present and have reported the oldest open turn.
spec fn Game.has_heard_from_half(self) -> Bool {
  seats = range_list(0, @roster.presence().size)
  2 * seats.count(
    seat => @roster.presence()[seat] and @referee.reports.first_vote(seat) is not none
  ) >= seats.count(seat => @roster.presence()[seat] or @roster.seats.is_held(seat))
}

// Anyone who is no longer present has a held seat in a game that goes on, a key with a use left,
// and no vote that could cost them the seat in a tie.
spec fn Game.has_only_lost_returners(self, before: Game) -> Bool {
  every seat in 0..@roster.presence().size {
    if before.roster.presence().get(seat) == true and not @roster.presence()[seat] {
      @roster.seats.is_held(seat)
        and @timing.hold > 0s
        and @roster.presence().has(true)
        and @passes.get(seat) is some(pass)
        and pass.is_issued
        and pass.uses < 5
        and @referee.reports.first_vote(seat) is none
    }
  }
}
