// One game in progress. It takes requests and ticks of the clock, and leaves mail for its players.
import ./latency { Link }
import ./message { Farewell, Message }
import ./request { Request }
import ./roster { Roster, told_everyone }
import ./turns { Seat, Turns }

const max_waiting_commands = 128  // for each player

pub data Timing { turn: Duration }

// A request that an honest client couldn't have sent at this point.
data OutOfOrder {}

pub type Game {
  timing: Timing,
  roster: Roster,
  turns: Turns,
  links: List<Link>,
  delay: Int = latency.min_delay,
}

pub fn Game.new(players: Size, timing: Timing) -> Game {
  var game = Game {
    timing,
    roster: Roster.new(players),
    turns: Turns.new(players),
    links: List.filled(players, Link.new()),
  }

  for seat in 0..players { game.roster.tell(seat, :start(seat, players, timing.turn)) }
  game.roster.tell_everyone(:delay(game.delay))
  game
}

pub fn Game.is_over(self) -> Bool { @roster.present().is_empty() }

pub fn Game.take_mail(edit self, seat: Seat) -> List<Message> { @roster.take_mail(seat) }

// Call this once for each turn's length of time.
pub fn Game.tick(edit self, now: MonotonicTime) {
  @send_pings(now)
  @adjust_delay()
  @seal_turn()
}

pub fn Game.handle(edit self, seat: Seat, request: Request, now: MonotonicTime) {
  require @roster.is_present.get(seat) == true

  @obey(seat, request, now) catch OutOfOrder(_) { @dismiss(seat, :bad_request) }
}

// Takes a player out of the game. The commands that were accepted from them are still played.
pub fn Game.leave(edit self, seat: Seat) {
  require @roster.is_present.get(seat) == true

  @roster.remove(seat)
  @roster.tell_everyone(:gone(seat))
  _ = @turns.book(seat, @turns.last_sealed + 1, :leave)
}

fn Game.dismiss(edit self, seat: Seat, farewell: Farewell) {
  @roster.tell(seat, :bye(farewell))
  @leave(seat)
}

fn Game.obey(edit self, seat: Seat, request: Request, now: MonotonicTime) {
  match request {
    :command(seen, text) => @book_command(seat, seen, text)
    :pong => if not @links[seat].finish_ping(now) { fail OutOfOrder {} }
  }
}

fn Game.send_pings(edit self, now: MonotonicTime) {
  for seat in @roster.present() {
    if @links[seat].start_ping(now) { @roster.tell(seat, :ping) }
  }
}

fn Game.adjust_delay(edit self) {
  // Commands that are already booked keep their turns.
  claim identical(@turns, old @turns)

  delay = latency.delay_for(@roster.present().map(seat => @links[seat].round_trip()), @timing.turn)
  if delay == @delay { return }
  @delay = delay
  @roster.tell_everyone(:delay(delay))
}

fn Game.seal_turn(edit self) {
  // Everyone is sent the very turn that was sealed.
  claim @turns.kept.last() is some(turn) and told_everyone(old @roster, @roster, :turn(turn))

  @roster.tell_everyone(:turn(@turns.seal()))
}

// The delay counts from the turn that the player was looking at, and not from when the command
// arrived, so that a fast connection gives no advantage.
fn Game.book_command(edit self, seat: Seat, seen: Size, text: Frozen<Text>) {
  if seen > @turns.last_sealed { fail OutOfOrder {} }
  if @turns.lanes[seat].waiting.size >= max_waiting_commands { return @roster.tell(seat, :refused) }
  @roster.tell(seat, :queued(@turns.book(seat, seen + @delay, :command(text))))
}
