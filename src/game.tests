import ./request

const timing: Timing = Timing { turn: 100ms }

// A game whose players speak and hear the protocol's own text.
type Play { game: Game, now: MonotonicTime }

fn Play.new(players: Size) -> Play {
  var play = Play { game: Game.new(players, timing), now: Clock.monotonic() }
  play.discard_mail()
  play
}

fn Play.say(edit self, seat: Seat, line: Str) {
  @game.handle(seat, request.parse(line) else panic("the test sent a bad line"), @now)
}

// What a player has been sent since the last call, apart from pings.
fn Play.heard(edit self, seat: Seat) -> Text {
  @game.take_mail(seat)
    .filter(mail => mail is not :ping)
    .flat_map(mail => mail.encode())
    .utf8_lossy()
}

fn Play.discard_mail(edit self) {
  for seat in @game.roster.present() { _ = @heard(seat) }
}

fn Play.tick(edit self, count: Int = 1) {
  for _ in 0..count {
    @now += timing.turn
    @game.tick(@now)
  }
}

test "commands given in the same turn are played together, even if one arrives later" {
  var play = Play.new(2)
  play.say(1, "do 0 build farm")
  play.tick()
  play.say(0, "do 0 attack")
  play.tick()
  turn = "turn 2 2\ndo 0 attack\ndo 1 build farm\n"
  expect play.heard(0) == "turn 1 0\nqueued 2\n{turn}"
  expect play.heard(1) == "queued 2\nturn 1 0\n{turn}"
}

test "a player leaves after their last command has been played" {
  var play = Play.new(2)
  play.say(1, "do 0 resign")
  play.game.leave(1)
  play.tick(2)
  expect play.heard(0) == "gone 1\nturn 1 0\nturn 2 2\ndo 1 resign\nleft 1\n"
  expect play.heard(1) == "queued 2\n"
  expect not play.game.is_over()
  play.game.leave(0)
  expect play.game.is_over()
}

test "a player can't have seen a turn that isn't sealed" {
  var play = Play.new(2)
  play.say(0, "do 1 attack")
  expect play.heard(0) == "bye bad-request\n"
  expect play.heard(1) == "gone 0\n"
}

test "one player's flood of commands is refused, and doesn't crowd out another's" {
  var play = Play.new(2)
  for _ in 0..129 { play.say(0, "do 0 click") }
  play.say(1, "do 0 click")
  expect play.heard(0) == "queued 2\n".repeat(128) + "refused\n"
  expect play.heard(1) == "queued 2\n"
}

// Seat 0 answers the first ping at once, and seat 1 takes 800 ms. Ten turns have been sealed.
fn play_with_slow_link() -> Play {
  var play = Play.new(2)
  play.tick()
  play.say(0, "pong")
  play.tick(8)
  play.say(1, "pong")
  play.tick()
  play
}

test "the delay rises at once for the slowest player, and falls after five quick pongs" {
  var play = play_with_slow_link()
  expect play.heard(0).ends_with("turn 9 0\ndelay 10\nturn 10 0\n")
  for round in 1..=5 {
    play.tick()
    play.say(1, "pong")
    play.tick(9)
    expect play.heard(0).contains("delay 2\n") == (round == 5)
  }
}

test "commands on both sides of a fall in the delay are played once, and in order" {
  var play = play_with_slow_link()
  play.discard_mail()
  play.say(0, "do 10 select")
  play.game.leave(1)
  play.tick()
  play.say(0, "do 11 move")
  expect play.heard(0) == "queued 20\ngone 1\ndelay 2\nturn 11 1\nleft 1\nqueued 20\n"

  play.tick(20)
  heard = play.heard(0)
  expect heard.contains("turn 20 2\ndo 0 select\ndo 0 move\n") and heard.count("do ") == 2
}

test "a pong that answers no ping is a bad request" {
  var play = Play.new(1)
  play.say(0, "pong")
  expect play.heard(0) == "bye bad-request\n"
}
