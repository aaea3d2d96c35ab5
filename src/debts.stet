// How long a player has owed each answer. Each has its own age, so a player can't hold a game up
// by answering pings and nothing else.
import ./search { Span }

pub type Debt = pong | checksum(turn: Int) | parts(turn: Int, span: Span) | snapshot(turn: Int)

// A snapshot that's on its way from a player, or to them. Their answers are stuck behind it.
pub type Transfer = upload | restore

const bytes_per_second = 64 << 10

pub type Debts {
  ages: Map<Debt, Duration> = Map(),
  transfers: Map<Transfer, Duration> = Map(),   // The time that each adds to every debt.
  earned: Map<Debt, Duration> = Map(),          // The time that was added by those that have ended.
  pub readonly kept_waiting: Duration? = none,  // How long the game has waited for them.
  pub is_suspended: Bool = false,               // The server isn't reading what this player sends.
}
  claim every _, time in @transfers { time >= 0s }

pub fn Debts.new() -> Debts { Debts {} }

// Takes all that's owed now. Debts age by ticks and not by the clock, so that players aren't blamed
// for a time when the server itself was held up.
pub fn Debts.tick(edit self, owed: [Debt], elapsed: Duration) {
  if @is_suspended { return }
  @ages =
    Map.of(owed, debt => (debt, if @ages.get(debt) is some(age) { age + elapsed } else { 0s }))
  @earned.retain((debt, _) => @ages.has(debt))
}

// Call this for each answer, since the same thing may be asked again before the next tick.
pub fn Debts.settle(edit self, debt: Debt) {
  @ages.swap_remove(debt)
  @earned.swap_remove(debt)
  if debt is :checksum(_) { @kept_waiting = none }
}

// Call this when a player's turns are sent again.
pub fn Debts.restart_reports(edit self) {
  @ages.retain((debt, _) => debt is not :checksum(_))
  @earned.retain((debt, _) => debt is not :checksum(_))
}

pub fn Debts.begin_transfer(edit self, transfer: Transfer, size: Size) {
  @transfers[transfer] = time_to_move(size)
}

// What's `owed` now keeps the time that the snapshot earned, and later debts get none of it. The
// player is also let off that much of the time that they've kept the game waiting.
pub fn Debts.end_transfer(edit self, transfer: Transfer, owed: [Debt]) {
  time = @transfers.swap_remove(transfer) else return
  for debt in owed { @earned[debt] = (@earned.get(debt) else 0s) + time }
  @kept_waiting = if @kept_waiting is some(wait) and wait >= time { wait - time } else { none }
}

pub fn Debts.is_overdue(self, patience: Duration) -> Bool {
  var allowed = patience
  for _, time in @transfers { allowed += time }
  @ages.any((debt, age) => age >= allowed + (@earned.get(debt) else 0s))
}

// Call this at each tick that finds the game waiting for this player. Like a debt's age, the time
// counts from the first of them.
pub fn Debts.keep_waiting(edit self, elapsed: Duration) {
  // A player has all of the patience to start on a restore, and the server can't see when they do.
  if @transfers.has(:restore) or @is_suspended { return }
  @kept_waiting = if @kept_waiting is some(time) { time + elapsed } else { 0s }
}

pub fn Debts.is_out_of_grace(self, grace: Duration) -> Bool {
  @kept_waiting is some(time) and time >= grace + (@transfers.get(:upload) else 0s)
}

fn time_to_move(size: Size) -> Duration { Duration.from_seconds(size.ceil_div(bytes_per_second)) }
