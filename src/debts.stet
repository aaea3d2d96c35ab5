// How long a player has owed each answer. Each has its own age, so a player can't hold a game up
// by answering pings and nothing else. These are held to `--patience`. `--grace` has a clock of its
// own, in game/grace.stet.
import ./search { Span }

pub type Debt = pong | checksum(turn: Int) | parts(turn: Int, span: Span) | snapshot(turn: Int)

// A snapshot that's on its way from a player, or to them. Their answers are stuck behind it.
pub type Transfer = upload | restore

const bytes_per_second = 64 << 10

pub type Debts {
  ages: Map<Debt, Duration> = Map(),
  transfers: Map<Transfer, Duration> = Map(),  // The time that each adds to every debt.
  earned: Map<Debt, Duration> = Map(),         // The time that was added by those that have ended.
  pub is_upload_queued: Bool = false,          // The server isn't reading what this player sends.
}
  claim every _, time in @transfers { time >= 0s }

pub fn Debts.new() -> Debts { Debts {} }

// Takes all that's owed now. Debts age by ticks and not by the clock, so that players aren't blamed
// for a time when the server itself was held up.
pub fn Debts.tick(edit self, owed: [Debt], elapsed: Duration) {
  if @is_upload_queued { return }
  @ages =
    Map.of(owed, debt => (debt, if @ages.get(debt) is some(age) { age + elapsed } else { 0s }))
  @earned.retain((debt, _) => @ages.has(debt))
}

// Call this for each answer, since the same thing may be asked again before the next tick.
pub fn Debts.settle(edit self, debt: Debt) {
  @ages.swap_remove(debt)
  @earned.swap_remove(debt)
}

// Call this when a player's turns are sent again.
pub fn Debts.restart_reports(edit self) {
  @ages.retain((debt, _) => debt is not :checksum(_))
  @earned.retain((debt, _) => debt is not :checksum(_))
}

pub fn Debts.begin_transfer(edit self, transfer: Transfer, size: Size) {
  @transfers[transfer] = time_to_move(size)
}

// The time that a snapshot earns, if it's on its way.
pub fn Debts.time_for(self, transfer: Transfer) -> Duration? {
  claim if result is some(time) { time >= 0s }

  @transfers.get(transfer)
}

// What's `owed` now keeps the time that the snapshot earned, and later debts get none of it.
pub fn Debts.end_transfer(edit self, transfer: Transfer, owed: [Debt]) {
  time = @transfers.swap_remove(transfer) else return
  for debt in owed { @earned[debt] = (@earned.get(debt) else 0s) + time }
}

pub fn Debts.is_overdue(self, patience: Duration) -> Bool {
  var allowed = patience
  for _, time in @transfers { allowed += time }
  @ages.any((debt, age) => age >= allowed + (@earned.get(debt) else 0s))
}

fn time_to_move(size: Size) -> Duration { Duration.from_seconds(size.ceil_div(bytes_per_second)) }
