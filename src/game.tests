import codec
import sha256
import ./output { bytes_of }
import ./request

const timing: Timing = Timing { turn: 100ms, patience: 30s, grace: 2s, hold: 2m }

fn key_of(seat: Seat) -> SeatKey { List.filled(16, u8(seat)) }

// A game whose players speak and hear the protocol's own text.
type Play { game: Game, now: MonotonicTime }

fn Play.new(players: Size, patience: Duration = timing.patience) -> Play {
  game = Game.new(List.filled_by(players, seat => key_of(seat)), Timing { ..timing, patience })
  var play = Play { game, now: Clock.monotonic() }
  play.discard_mail()
  play
}

fn Play.say(edit self, seat: Seat, line: Str) {
  @game.handle(seat, request.parse(line) else panic("the test sent a bad line"), @now)
}

// What a player has been sent since the last call, apart from pings.
fn Play.heard(edit self, seat: Seat) -> Text {
  bytes_of(@game.take_mail(seat).filter(mail => mail is not :ping)).utf8_lossy()
}

fn Play.discard_mail(edit self) {
  for seat in @game.roster.seats.present() { _ = @heard(seat) }
}

fn Play.tick(edit self, count: Int = 1) {
  for _ in 0..count {
    @now += timing.turn
    @game.tick(@now)
  }
}

// Reports the checksum of a game whose snapshot is `state`.
fn Play.report(edit self, seat: Seat, turn: Int, state: Str) {
  @say(seat, "sum {turn} {codec.hex(sha256.sha256(state))}")
}

// Seals turn 1, and has each player report one of the words in `states`.
fn Play.after_reports(states: Str) -> Play {
  var play = Play.new(states.words().list().size)
  play.tick()
  play.discard_mail()
  for seat, state in states.words().list() { play.report(seat, 1, state) }
  play
}

test "commands given in the same turn are played together, even if one arrives later" {
  var play = Play.new(2)
  play.say(1, "do 0 build farm")
  play.tick()
  play.say(0, "do 0 attack")
  play.tick()
  turn = "turn 2 2\ndo 0 attack\ndo 1 build farm\n"
  expect play.heard(0) == "turn 1 0\nqueued 2\n{turn}"
  expect play.heard(1) == "queued 2\nturn 1 0\n{turn}"
}

test "a player leaves after their last command has been played" {
  var play = Play.new(2)
  play.say(1, "do 0 resign")
  play.game.disconnect(1)
  play.tick(2)
  expect play.heard(0) == "gone 1\nturn 1 0\nturn 2 2\ndo 1 resign\nleft 1\n"
  expect play.heard(1) == "queued 2\n"
  expect not play.game.is_over()
  play.game.disconnect(0)
  expect play.game.is_over()
}

test "`leave` gives up a seat" {
  var play = Play.new(2)
  play.say(1, "leave")
  play.tick()
  expect play.heard(1) == "bye left\n"
  expect play.heard(0) == "gone 1\nturn 1 1\nleft 1\n"
}

test "a player can't have seen a turn that isn't sealed" {
  var play = Play.new(2)
  play.say(0, "do 1 attack")
  expect play.heard(0) == "bye bad-request\n"
  expect play.heard(1) == "gone 0\n"
}

test "one player's flood of commands is refused, and doesn't crowd out another's" {
  var play = Play.new(2)
  for _ in 0..129 { play.say(0, "do 0 click") }
  play.say(1, "do 0 click")
  expect play.heard(0) == "queued 2\n".repeat(128) + "refused\n"
  expect play.heard(1) == "queued 2\n"
}

// Seat 0 answers the first ping at once, and seat 1 takes 800 ms. Ten turns have been sealed.
fn play_with_slow_link() -> Play {
  var play = Play.new(2)
  play.tick()
  play.say(0, "pong")
  play.tick(8)
  play.say(1, "pong")
  play.tick()
  play
}

test "the delay rises at once for the slowest player, and falls after five quick pongs" {
  var play = play_with_slow_link()
  expect play.heard(0).ends_with("turn 9 0\ndelay 10\nturn 10 0\n")
  for round in 1..=5 {
    play.tick()
    play.say(1, "pong")
    play.tick(9)
    expect play.heard(0).contains("delay 2\n") == (round == 5)
  }
}

test "the slowest player sets the delay, whichever seat they have" {
  var play = Play.new(16)
  slow = each(0..16)
  play.tick()
  for seat in 0..16 {
    if seat != slow { play.say(seat, "pong") }
  }

  play.tick(3)
  play.say(slow, "pong")
  play.tick()
  for seat in 0..16 { expect play.heard(seat).ends_with("delay 5\nturn 5 0\n") }
}

test "commands on both sides of a fall in the delay are played once, and in order" {
  var play = play_with_slow_link()
  play.discard_mail()
  play.say(0, "do 10 select")
  play.game.disconnect(1)
  play.tick()
  play.say(0, "do 11 move")
  expect play.heard(0) == "queued 20\ngone 1\ndelay 2\nturn 11 1\nleft 1\nqueued 20\n"

  play.tick(20)
  heard = play.heard(0)
  expect heard.contains("turn 20 2\ndo 0 select\ndo 0 move\n") and heard.count("do ") == 2
}

test "a pong that answers no ping is a bad request" {
  var play = Play.new(1)
  play.say(0, "pong")
  expect play.heard(0) == "bye bad-request\n"
}

test "a turn is agreed once everyone has reported it, or the last one to report has left" {
  var play = Play.new(3)
  play.tick()
  for seat in 0..2 { play.report(seat, 1, "red") }
  expect play.heard(0) == "turn 1 0\n"
  if each(true, false) { play.report(2, 1, "red") } else { play.game.disconnect(2) }
  expect play.heard(0).ends_with("agreed 1\n")
  expect play.game.turns.kept.is_empty()
}

test "turns are reported once each, in order, and only when sealed" {
  var play = Play.after_reports("red red")
  (ticks, turn) = each((0, 2), (2, 1), (2, 3))
  play.tick(ticks)
  play.report(0, turn, "red")
  expect play.heard(0).ends_with("bye bad-request\n")
}

test "the game runs at most 50 turns past the last that was agreed" {
  var play = Play.new(1)
  play.tick(60)
  expect play.heard(0).ends_with("turn 50 0\n")
  play.report(0, 1, "red")
  play.tick(5)
  expect play.heard(0) == "agreed 1\nturn 51 0\n"
}

test "without a strict majority, the game pauses" {
  var play = Play.after_reports(
    each("red blue", "red blue green", "red red blue blue", "red red blue green")
  )
  expect play.heard(0).starts_with("diverged 1\npaused 1\n")
  play.tick(10)
  expect play.heard(0) == ""
}

test "leaving doesn't break a tie, but the game goes on once those who remain agree" {
  var play = Play.after_reports("red red blue blue")
  play.say(0, "do 0 patrol")
  play.game.disconnect(3)
  play.tick(10)
  expect play.game.referee.pauses_game()
  play.discard_mail()

  play.game.disconnect(2)
  play.tick()
  expect play.heard(0).ends_with("agreed 1\nturn 2 3\ndo 0 patrol\nleft 2\nleft 3\n")
}

test "a player who diverged and left has no vote on later turns" {
  var play = Play.after_reports("red red red blue")
  play.tick()
  for seat, state in ["red", "red", "green", "blue"] { play.report(seat, 2, state) }
  play.game.disconnect(3)
  expect play.heard(0).contains("agreed 1\ndiverged 2\n")
  expect not play.game.referee.pauses_game()
}

// Answers one round of probes about a turn. The world's one object is 0, and its state is `state`.
fn Play.answer_probe(edit self, seat: Seat, round: Int, state: Str, turn: Int = 1) {
  @say(seat, "parts {turn} 0 {1 << (32 - 4 * round)} {state}{" -".repeat(15)}")
}

// Has the players who are present answer all eight rounds, each with their word in `states`.
fn Play.answer_probes(edit self, states: Str, turn: Int = 1) {
  for round in 0..8 {
    for seat in @game.roster.seats.present() {
      @answer_probe(seat, round, states.words().list()[seat], turn)
    }
  }
}

test "the odd player and one of the majority are asked about smaller and smaller spans" {
  var play = Play.after_reports("blue red red")
  for seat in 0..2 {
    expect play.heard(seat) == "diverged 1\nprobe 1 0 4294967296\n"
  }

  play.answer_probe(0, 0, "blue")
  expect play.heard(0) == ""
  play.answer_probe(1, 0, "red")
  for seat in 0..2 { expect play.heard(seat) == "probe 1 0 268435456\n" }

  // This repeats the first round too, and seat 2 answers though it wasn't asked.
  play.answer_probes("blue red blue")
  expect play.heard(2) == "diverged 1\nfound 1 0 1 0\n"
}

test "a paused game is still told what differs" {
  var play = Play.after_reports("red blue green")
  play.answer_probes("red blue green")
  expect play.heard(0).ends_with("found 1 1 0 0\nfound 1 2 0 0\n")
}

test "no object is blamed when the parts all match" {
  var play = Play.after_reports("red red blue")
  play.answer_probes("red red red")
  expect play.heard(1) == "diverged 1\nnot-found 1 2 0\n"
}

test "a witness who leaves is replaced by a player with the same state" {
  var play = Play.after_reports("red red red blue")
  play.answer_probe(0, 0, "red")
  play.game.disconnect(0)
  play.answer_probes("red red red blue")
  expect play.heard(2) == "diverged 1\ngone 0\nfound 1 3 1 0\n"
}

test "a dispute ends when the odd player leaves, and late answers do no harm" {
  var play = Play.after_reports("red red blue")
  play.discard_mail()
  play.game.disconnect(2)
  play.answer_probe(0, 0, "red")
  expect play.heard(0) == "gone 2\nnot-found 1 2 0\nagreed 1\n"
}

fn Play.upload(edit self, seat: Seat, state: Str, turn: Size = 1) {
  @game.take_snapshot(seat, turn, Snapshot.new(copy state.bytes))
}

// The searches about turn 1 have ended.
fn Play.after_searches(states: Str) -> Play {
  var play = Play.after_reports(states)
  play.answer_probes(states)
  play
}

test "the odd player gets the majority's snapshot and the turns since, while the others play on" {
  var play = Play.after_searches("red red blue")
  expect play.heard(0).ends_with("found 1 2 0 0\nupload 1\n")
  play.say(1, "do 0 attack")
  play.discard_mail()
  play.tick(2)
  play.report(2, 2, "blue")
  play.upload(0, "red")
  turns = "turn 2 1\ndo 1 attack\nturn 3 0\n"
  expect play.heard(1) == turns
  expect play.heard(2) == "{turns}restore 1 3\nred{turns}"

  play.report(2, 3, "blue")  // This crossed with the snapshot.
  play.report(2, 1, "red")
  for turn in 2..=3 {
    for seat in 0..3 { play.report(seat, turn, "red") }
  }

  expect play.heard(1) == "agreed 1\nagreed 2\nagreed 3\n"
}

test "one snapshot restores every odd player" {
  var play = Play.after_searches("blue red red green red")
  play.discard_mail()
  play.upload(1, "red")
  for seat in 0..5 {
    expect play.heard(seat) == if seat is 0 | 3 { "restore 1 3\nred" } else { "" }
  }
}

test "a false snapshot reaches nobody, and the game pauses if no donor has a true one" {
  var play = Play.after_searches("red red blue")
  play.discard_mail()
  play.upload(2, "blue")
  play.upload(0, each("forged", "blue"))
  expect play.heard(1) == "upload 1\n"
  play.upload(1, "")
  play.tick()
  expect play.heard(2) == "paused 1\n"
}

test "the next donor is asked when the first leaves" {
  var play = Play.after_searches("red red blue")
  play.discard_mail()
  play.game.disconnect(0)
  expect play.heard(1) == "gone 0\nupload 1\n"
  play.upload(1, "red")
  expect play.heard(2) == "gone 0\nrestore 1 3\nred"
}

test "late answers about an earlier turn aren't taken for answers about a later one" {
  var play = Play.after_searches("red red red blue")
  play.tick()
  for seat, state in ["pink", "pink", "green"] { play.report(seat, 2, state) }
  play.game.disconnect(3)
  play.answer_probes("same same same", turn: 1)
  play.answer_probes("pink pink green", turn: 2)
  expect play.heard(0).ends_with("found 2 2 0 0\nupload 2\n")
  play.discard_mail()

  play.upload(0, "red", turn: each(1, 3))
  expect play.heard(1) == ""
  play.upload(0, "pink", turn: 2)
  expect play.heard(2) == "restore 2 4\npink"
}

test "nobody is overwritten in a tie, even by a player who offers a snapshot" {
  var play = Play.after_searches("red red blue blue")
  play.game.disconnect(3)
  play.upload(0, "red")
  expect not play.heard(0).contains("upload") and not play.heard(2).contains("restore")
}

test "a player whose state is still wrong after a restore is dismissed" {
  var play = Play.after_searches("red red blue")
  play.upload(0, "red")
  play.discard_mail()
  play.report(2, 1, "blue")
  expect play.heard(2) == "bye restore-failed\n"
  expect play.heard(0) == "gone 2\nagreed 1\n"
}

test "a slow restore doesn't raise the delay, but a slow pong after it does" {
  var play = Play.after_searches("red red blue")
  play.upload(0, "red")
  play.tick(20)
  for line in each(["pong", "sum"], ["sum", "pong"]) {
    if line == "sum" { play.report(2, 1, "red") } else { play.say(2, "pong") }
  }

  play.tick(4)
  expect not play.heard(1).contains("delay")
  play.say(2, "pong")
  play.tick()
  expect play.heard(1) == "delay 5\nturn 26 0\n"
}

// The players whose word in `states` isn't red have been restored to turns 1 to 3. Turn 4 is
// sealed.
fn Play.after_three_restores(states: Str) -> Play {
  words = states.words().list()
  var play = Play.new(words.size)
  for turn in 1..=3 {
    play.tick()
    play.report_all(turn, states)
    play.answer_probes(states, turn)
    play.upload(0, "red", turn)
    for seat, state in words {
      if state != "red" { play.report(seat, turn, "red") }
    }
  }

  play.tick()
  play.discard_mail()
  play
}

fn Play.report_all(edit self, turn: Int, states: Str) {
  for seat, state in states.words().list() { @report(seat, turn, state) }
}

test "every unstable player is dismissed, and no snapshot is asked for" {
  var play = Play.after_three_restores("red red red blue green")
  play.report_all(4, "red red red blue green")
  play.answer_probes("red red red blue green", turn: 4)
  expect play.heard(0).ends_with("found 4 3 0 0\nfound 4 4 0 0\ngone 3\ngone 4\nagreed 4\n")
  for seat in 3..5 { expect play.heard(seat).ends_with("bye unstable\n") }
}

test "an odd player beside an unstable one is restored as usual" {
  var play = Play.after_three_restores("red red red blue red")
  play.report_all(4, "red red red blue blue")
  play.answer_probes("red red red blue blue", turn: 4)
  expect play.heard(0).ends_with("found 4 4 0 0\ngone 3\nupload 4\n")
  play.upload(0, "red", turn: 4)
  expect play.heard(3).ends_with("found 4 4 0 0\nbye unstable\n")
  expect play.heard(4).ends_with("gone 3\nrestore 4 3\nred")
}

test "an unstable player is dismissed when a departure ends the last search" {
  var play = Play.after_three_restores("red red red red blue")
  play.report_all(4, "red red red green blue")
  for round in 0..8 {
    play.answer_probe(0, round, "red", turn: 4)
    play.answer_probe(4, round, "blue", turn: 4)
  }

  expect play.heard(4).ends_with("found 4 4 0 0\n")
  match each("leaves", "errs", "is late") {
    "leaves" => play.game.disconnect(3)
    "errs" => play.say(3, "do 99 attack")
    else => play.run(302, [0, 1, 2, 3, 4])
  }

  expect play.heard(4).ends_with("gone 3\nnot-found 4 3 0\nbye unstable\n")
  expect play.game.roster.seats.present() == [0, 1, 2]
}

test "an unstable player stays if all of the majority have left" {
  var play = Play.after_three_restores("red red red blue red")
  play.report_all(4, "red red red blue green")
  for seat in 0..3 { play.game.disconnect(seat) }
  play.answer_probes("red red red blue green", turn: 4)
  expect play.heard(3).contains("paused 4\n") and play.game.roster.seats.present() == [3, 4]
}

// Lets time pass. Everyone answers their pings, and the `reporters` report each turn.
fn Play.run(edit self, ticks: Int, reporters: [Seat]) {
  for _ in 0..ticks {
    @tick()
    for seat in @game.roster.seats.present() {
      if @game.links[seat].awaits_pong() { @say(seat, "pong") }
      turn = @game.referee.reports.next_turn(seat)
      if reporters.has(seat) and turn <= @game.turns.last_sealed { @report(seat, turn, "red") }
    }
  }
}

test "a player who only answers pings is dismissed after 30 seconds, and the game goes on" {
  var play = Play.new(2)
  play.run(301, [0])
  expect play.game.roster.seats.present() == [0, 1]
  play.run(1, [0])
  expect play.heard(1).ends_with("turn 50 0\nbye timeout\n")
  expect play.heard(0).ends_with("agreed 50\nturn 51 1\nleft 1\nagreed 51\n")
}

test "a player who reports every 0.8 s is dismissed 1 s after turn 2, and the others go on" {
  var play = Play.new(3, patience: 1s)
  play.run(9, [0, 1])
  play.report(2, 1, "red")
  play.run(3, [0, 1])
  expect play.game.roster.seats.present() == [0, 1, 2]
  play.run(1, [0, 1])
  expect play.heard(2).ends_with("turn 12 0\nbye timeout\n")
  play.run(87, [0, 1])
  expect play.heard(0).ends_with("turn 100 0\nagreed 100\n")
}

type Ticks = Int where 1 <= it <= 4

// After `diverge`, the repair takes no time.
type Reporting = wait(Ticks) | report | diverge

test "a player is dismissed just when a turn has gone unreported for too long" (
  steps: List<Reporting>,
) {
  var play = Play.new(3, patience: 1s), now = 0, turn = 1, restores = 0, is_loading = false
  var deadlines = List<Int>()  // The last tick for reporting each turn, from `turn` on.
  for step in steps {
    allowed = if is_loading { 20 } else { 10 }  // The snapshot earns a second.
    match step {
      :wait(ticks) => for _ in 0..ticks {
        play.run(1, [0, 1])
        now += 1
        is_late = deadlines.any(deadline => deadline < now)
        expect play.heard(2).contains("bye timeout\n") == is_late
        if is_late { return }
        if play.game.turns.last_sealed == turn + deadlines.size { deadlines.push(now + allowed) }
      }
      _ if deadlines.is_empty() => {}
      :diverge if not is_loading and restores < 3 => {
        play.report(2, turn, "blue")
        play.answer_probes("red red blue", turn)
        play.upload(0, "red", turn)
        deadlines = List.filled(deadlines.size, now + 20)
        restores += 1
        is_loading = true
      }
      else => {
        play.report(2, turn, "red")
        _ = deadlines.remove(0)
        turn += 1
        is_loading = false
      }
    }
  }
}

test "only the player who holds up a search is dismissed" {
  var play = Play.after_reports("red red blue")
  play.answer_probe(2, 0, "blue")
  play.run(400, [0, 1, 2])
  expect play.game.roster.seats.present() == [1, 2]
}

test "a probe that's repeated just after a slow answer has the full time again" {
  var play = Play.after_reports("red red blue")
  play.answer_probe(0, 0, "red")
  play.run(290, [0, 1, 2])
  play.answer_probe(2, 0, "blue")
  play.game.disconnect(0)
  play.run(290, [1, 2])
  expect play.game.roster.seats.present() == [1, 2]
}

test "a player who is restored just after a slow report has the full time to report again" {
  var play = Play.new(3)
  play.run(290, [0, 1])
  play.report(2, 1, "blue")
  play.answer_probes("red red blue")
  play.upload(0, "red")
  play.run(290, [0, 1])
  expect play.game.roster.seats.present() == [0, 1, 2]
}

test "a donor who never uploads is dismissed, and the next has the full time" {
  var play = Play.after_searches("red red blue")
  play.run(590, [0, 1, 2])
  expect play.game.roster.seats.present() == [1, 2]
  play.upload(1, "red")
  expect play.heard(2).contains("restore 1 3\nredturn 2 0\n")
}

test "a pause lasts as long as the players answer their pings" {
  var play = Play.after_searches("red blue")
  play.run(1000, [])
  expect play.game.roster.seats.present() == [0, 1]
  play.tick(320)
  expect play.game.is_over()
}

// Everyone who is present asks for their key.
fn Play.issue_keys(edit self) {
  for seat in @game.roster.seats.present() { @say(seat, "key") }
  @discard_mail()
}

test "a seat is held for two minutes, and its accepted commands are played meanwhile" {
  var play = Play.new(2)
  play.issue_keys()
  play.say(1, "do 0 patrol")
  play.game.disconnect(1)
  play.run(2, [0])
  expect play.heard(0) == "away 1\nturn 1 0\nagreed 1\nturn 2 1\ndo 1 patrol\nagreed 2\n"
  play.run(1198, [0])
  heard = play.heard(0)
  expect not heard.contains("gone") and not heard.contains("left")
  play.tick(2)
  expect play.heard(0) == "gone 1\nturn 1201 1\nleft 1\nturn 1202 0\n"
}

test "a player who is away doesn't set the delay, or keep a game from ending" {
  var play = play_with_slow_link()
  play.issue_keys()
  play.game.disconnect(1)
  play.tick()
  expect play.heard(0) == "away 1\ndelay 2\nturn 11 0\n"
  play.game.disconnect(0)
  expect play.game.is_over()
}

test "a key doesn't save a player who is dismissed for anything but a timeout" {
  var play = Play.after_searches("red red blue")
  play.upload(0, "red")
  play.issue_keys()
  (line, reason) = each(
    ("leave", "left"),
    ("do 9 attack", "bad-request"),
    ("sum 1 {"0".repeat(64)}", "restore-failed"),
  )
  play.say(2, line)
  play.tick()
  expect play.heard(2) == "bye {reason}\n"
  expect play.heard(0) == "gone 2\nagreed 1\nturn 2 1\nleft 2\n"
}

test "a turn that's agreed without a majority costs those who differed their seats" {
  (states, is_outvoted) =
    each(("red blue red", true), ("red blue green", false), ("red blue blue", false))
  var play = Play.after_reports(states)
  play.issue_keys()
  play.game.disconnect(2)
  play.discard_mail()
  play.game.disconnect(1)
  play.tick()
  expect play.heard(0).ends_with(
    if is_outvoted {
      "agreed 1\nturn 2 0\n"
    } else {
      "agreed 1\ngone 1\ngone 2\nturn 2 2\nleft 1\nleft 2\n"
    }
  )
}

test "a tie doesn't cost the seat of a player who reported what's agreed, or nothing" {
  var play = Play.new(5)
  play.issue_keys()
  play.tick()
  play.report_all(1, "red red blue blue")
  for seat in [4, 1, 2, 3] { play.game.disconnect(seat) }
  expect play.heard(0).ends_with("agreed 1\ngone 2\ngone 3\n")
}

fn Play.rejoin(edit self, seat: Seat) { expect @game.rejoin(key_of(seat))?.seat == seat }

test "a key doesn't work until it's asked for" {
  var play = Play.new(2)
  expect play.game.rejoin(key_of(1)) is none
  expect play.heard(0) == "" and play.heard(1) == ""
}

test "a rejoin that's waiting outlasts the hold, but doesn't restart it" {
  var play = Play.after_searches("red blue green")
  play.issue_keys()
  play.rejoin(2)
  play.run(1300, [])
  expect not play.heard(0).contains("gone") and play.heard(2) == "bye replaced\n"
  play.game.stop_waiting(2)
  play.tick()
  expect play.heard(0) == "gone 2\n"
}

test "a seat isn't held once its key is spent" {
  var play = Play.new(2)
  play.issue_keys()
  for use in 1..=5 {
    play.rejoin(1)
    play.game.stop_waiting(1)
    play.tick()
    expect play.heard(0).contains("gone 1\n") == (use == 5)
  }
}

test "a player who is waiting loses their seat with a tie" {
  var play = Play.after_reports("red blue blue red")
  play.issue_keys()
  play.rejoin(1)
  play.discard_mail()
  _ = play.heard(1)
  expect play.game.rejoin(key_of(2)) is none
  expect play.heard(0).ends_with("agreed 1\ngone 1\ngone 2\n")
  expect play.heard(1) == "bye no-seat\n" and play.heard(2) == "bye replaced\n"
}

// The `waiting` seats have rejoined, and everyone else has since reported turn 1 as red.
fn Play.catching_up(players: Size, waiting: [Seat]) -> Play {
  var play = Play.new(players)
  play.issue_keys()
  for seat in waiting {
    play.rejoin(seat)
    _ = play.heard(seat)  // That was for the old connection.
  }

  play.tick()
  play.discard_mail()
  for seat in play.game.roster.seats.present() { play.report(seat, 1, "red") }
  play
}

test "one upload brings back all who are waiting, and they're told who is still absent" {
  var play = Play.catching_up(6, [1, 2])
  play.game.disconnect(3)
  play.say(4, "leave")
  play.tick()
  play.upload(0, "red")
  turn = "turn 2 1\nleft 4\n"
  expect play.heard(0) == "upload 1\naway 3\ngone 4\n{turn}back 1\nback 2\n"
  for seat in [1, 2] {
    expect play.heard(seat) == "delay 2\naway 3\ngone 4\nrestore 1 3\nred{turn}"
  }

  play.report(1, 1, "red")
  expect play.heard(0) == ""
  play.report(2, 1, "red")
  for seat in 0..3 { expect play.heard(seat) == "agreed 1\n" }
}

test "a player stays away if no donor has the snapshot, and the turn is agreed" {
  var play = Play.catching_up(3, [2])
  play.upload(0, each("", "blue"))
  expect play.heard(1) == "upload 1\n"
  has_left = each(false, true)
  if has_left { play.say(1, "leave") } else { play.upload(1, "") }
  expect play.heard(2) == "bye no-snapshot\n"
  expect play.heard(0) == "upload 1\n{if has_left { "gone 1\n" } else { "" }}agreed 1\n"
  play.rejoin(2)
}

test "a turn is agreed as soon as nobody is waiting for it" {
  var play = Play.catching_up(4, [2, 3])
  play.game.stop_waiting(2)
  play.rejoin(3)
  expect play.heard(0) == "upload 1\n"
  if each(false, true) { play.game.stop_waiting(3) } else { play.game.interrupt_wait(3, :leave) }
  expect play.heard(0).ends_with("agreed 1\n")
  play.upload(0, "red")
  expect play.heard(0) == "" and play.game.turns.kept.is_empty()
}

test "turns go on while a donor is silent, until they're timed out and the next is asked" {
  var play = Play.catching_up(3, [2])
  play.run(302, [0, 1])
  heard = play.heard(1)
  expect heard.contains("turn 50 0\n") and not heard.contains("turn 51")
  expect heard.ends_with("away 0\nupload 1\n")
  play.upload(1, "red")
  expect play.heard(2).starts_with("delay 2\naway 0\nrestore 1 3\nredturn 2 0\n")
}

test "a donor who is asked for the same turn again has the full time again" {
  var play = Play.catching_up(4, [2])
  play.game.disconnect(3)
  play.run(290, [0, 1])
  play.upload(0, "red")
  play.rejoin(3)
  play.report(2, 1, "red")
  play.run(290, [0, 1, 2])
  play.upload(0, "red")
  expect play.heard(3).contains("restore 1 3\nred")
}

test "a turn without a strict majority brings nobody back, but the next one does" {
  var play = Play.new(3)
  play.issue_keys()
  play.rejoin(2)
  play.tick(2)
  play.report_all(1, "red blue")
  play.report(0, 2, "red")
  play.game.disconnect(1)
  expect play.heard(0).ends_with("agreed 1\ngone 1\nupload 2\n")
}

// Seat 2 is odd, seat 0 has been asked for turn 1, and seat 3 is waiting.
fn Play.repairing_with_rejoin() -> Play {
  var play = Play.after_searches("red red blue red")
  play.issue_keys()
  play.game.disconnect(3)
  play.rejoin(3)
  play.discard_mail()
  play
}

test "a repair's upload still serves a rejoin if the odd player leaves" {
  var play = Play.repairing_with_rejoin()
  play.say(2, "leave")
  play.upload(0, "red")
  expect play.heard(0) == "gone 2\nback 3\n"
  expect play.heard(3) == "delay 2\ngone 2\nrestore 1 3\nred"
}

test "a repair with no snapshot turns away a rejoin, which doesn't prolong the pause" {
  var play = Play.repairing_with_rejoin()
  for seat in 0..2 { play.upload(seat, "") }
  expect play.heard(3) == "bye no-snapshot\n"
  play.rejoin(3)
  play.say(2, "leave")
  expect play.heard(0) == "paused 1\ngone 2\nagreed 1\n"
  expect play.heard(3) == "bye no-snapshot\n"
}

test "a majority still counts if one of it rejoins, and drops again before reporting" {
  var play = Play.after_reports("red red blue")
  play.issue_keys()
  play.rejoin(1)
  play.game.disconnect(2)
  play.upload(0, "red")
  play.game.disconnect(1)
  expect play.heard(0).ends_with("upload 1\nback 1\naway 1\nagreed 1\n")
}

test "a rejoin doesn't wipe out earlier restores" {
  var play = Play.after_three_restores("red red blue")
  play.issue_keys()
  play.rejoin(2)
  play.report_all(4, "red red")
  play.upload(0, "red", turn: 4)
  play.report(2, 4, "red")
  play.tick()
  play.report_all(5, "red red blue")
  play.answer_probes("red red blue", turn: 5)
  expect play.heard(2).ends_with("bye unstable\n") and play.heard(0).ends_with("gone 2\nagreed 5\n")
}

// Everyone has a key. Turn 50 has just been sealed, and only the `reporters` have reported any.
fn Play.held_up(players: Size, reporters: [Seat]) -> Play {
  var play = Play.new(players)
  play.issue_keys()
  play.run(50, reporters)
  play
}

// Checks that a player is timed out at just this many ticks from now.
fn Play.expect_timeout(edit self, seat: Seat, ticks: Int, reporters: [Seat]) {
  @run(ticks - 1, reporters)
  expect not @heard(seat).contains("bye")
  @run(1, reporters)
  expect @heard(seat) == "bye timeout\n"
}

test "the grace starts afresh with a report, but not with a command or a pong" {
  var play = Play.held_up(2, [0])
  for turn in 1..=3 {
    play.run(20, [0])
    play.report(1, turn, "red")
  }

  play.run(11, [0])  // The first of these seals turn 53.
  play.say(1, "do 3 attack")
  play.expect_timeout(1, ticks: 11, reporters: [0])
}

test "the grace only runs while half of the seats are present and have reported the turn" {
  var play = Play.held_up(4, [])
  play.run(50, [])
  for seat in [0, 1] { play.report(seat, 1, "red") }
  play.run(10, [])
  play.game.disconnect(0)
  play.run(50, [])
  play.report(2, 1, "red")
  play.expect_timeout(3, ticks: 11, reporters: [])
}

test "the grace stops while a later turn is tied, and then goes on from there" {
  var play = Play.held_up(4, [])
  for seat in 0..3 { play.report(seat, 1, "red") }
  play.run(10, [])
  play.report_all(2, "red blue")
  play.run(50, [])
  play.report(2, 2, "red")
  play.expect_timeout(3, ticks: 11, reporters: [])
}

test "a player who is behind isn't blamed while the game waits for another" {
  var play = Play.held_up(4, [0, 3])
  play.report(2, 1, "red")
  play.expect_timeout(1, ticks: 21, reporters: [0, 3])
  play.expect_timeout(2, ticks: 21, reporters: [0, 3])
}

test "a player who asks for their key late is sent it before they're timed out" {
  var play = Play.new(2)
  play.run(100, [0])
  play.discard_mail()
  play.say(1, "key")
  play.tick()
  expect play.heard(1) == "key {codec.hex(key_of(1))}\nbye timeout\n"
}

// Otherwise the game would end, and the straggler's key would be no use.
test "the grace doesn't run out at the tick that times out the last who was waiting" {
  (reporter, straggler) = each((0, 1), (1, 0))
  var play = Play.new(2, patience: 7s)
  play.issue_keys()
  play.tick()
  play.say(straggler, "pong")
  play.report_all(1, "red red")
  for turn in 2..=71 {
    play.tick()
    if turn <= 51 { play.report(reporter, turn, "red") }
  }

  expect play.game.roster.seats.present() == [0, 1]
  has_ponged = each(false, true)
  if has_ponged { play.say(reporter, "pong") }
  play.tick()
  expect play.game.roster.seats.present() == [if has_ponged { reporter } else { straggler }]
}

test "an `upload` that's ignored only excuses the 50 turns after its own" {
  var play = Play.catching_up(4, [2])
  play.game.stop_waiting(2)
  (reported, ticks) = each((49, 252), (50, 21))
  play.run(reported, [0, 1, 3])
  play.run(50, [1, 3])
  play.expect_timeout(0, ticks, reporters: [1, 3])
}

test "an upload that ends takes the time that it earned off the wait" {
  var play = Play.catching_up(4, [2])
  play.game.stop_waiting(2)
  play.game.begin_upload(0, Upload { turn: 1, size: 262_144 })
  (waited, ticks) = each((30, 21), (40, 21), (55, 6))
  play.run(50 + waited, [1, 3])
  play.game.end_upload(0)
  play.expect_timeout(0, ticks, reporters: [1, 3])
}

test "the grace doesn't run while the server isn't reading from a player" {
  var play = Play.held_up(2, [0])
  play.game.set_upload_queued(1, true)
  play.run(1000, [0])
  play.game.set_upload_queued(1, false)
  play.expect_timeout(1, ticks: 21, reporters: [0])
}
