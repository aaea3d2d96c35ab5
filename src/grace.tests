// Whole games in which players keep the others waiting, which Party checks against the rules.
import clock { FakeRandom }
import ./party { Party, Step, Who }

with Random = FakeRandom.new()

// These bots answer nothing after `agreed 10`.
fn Party.freeze(edit self, bots: [Int]) {
  _ = @play_until(0, "turn 10 0")
  for who in bots { @act(who, :freeze) }
}

fn Party.thaw_after(edit self, ticks: Int) {
  @play(ticks, none)
  for edit bot in @bots { bot.is_frozen = false }
}

// Plays until a bot is timed out, and returns how long that is after the tick that follows `turn`.
fn Party.time_allowed(edit self, who: Int, turn: Int) -> Duration {
  _ = @play_until(who, "bye timeout")
  100ms * (@ticks - @bots[who].sent_at["turn {turn} 0"] - 1)
}

// What a bot was sent after this line, apart from pings.
fn Party.sent_after(self, who: Int, first: Str) -> List<Text> {
  lines = @bots[who].lines
  at = lines.find_where(line => line == first) else panic("{first} wasn't sent")
  lines[at + 1..].filter(line => line != "ping")
}

test "the game goes on after 2 s without a silent player, who can then rejoin" {
  var party = Party.with_keys(3)
  party.play(10, none)
  party.bots[2].command("a")
  party.write(2)
  party.freeze([2])
  expect party.time_allowed(2, turn: 60) == 2s
  agreed = List.filled_by(50, i => "agreed {11 + i}").join(", ")
  for who in 0..2 {
    expect party.sent_after(who, "turn 60 0").join(", ") == "away 2, {agreed}, turn 61 0"
  }

  expect party.rejoin(2) and party.bots[2].answers == 1
  party.finish([])
  expect party.was_sent(0, "back 2") and party.departures_played(2) == 0
  expect party.commands_played(2).map(command => copy command.text) == ["a"]
}

test "a player may keep the game waiting for a second, again and again" {
  var party = Party.with_keys(3)
  for _ in 0..3 {
    party.freeze([2])
    party.thaw_after(60)
    party.play(20, none)
  }

  expect party.bots[0].sent_at["turn 61 0"] - party.bots[0].sent_at["turn 60 0"] == 12
  expect party.bots.all(bot => not bot.was_absent)
  party.finish([])
}

test "a player with no key, or whose seat wouldn't be held, has all of the patience" {
  var party = each(Party.new(3, patience: 90), Party.with_keys(3, patience: 90, hold: 0s))
  party.freeze([2])
  expect party.time_allowed(2, turn: 60) == 4.1s and party.was_sent(0, "gone 2")
}

test "a player has all of the patience once their key is spent" {
  var party = Party.with_keys(3, patience: 90)
  (rejoins, allowed) = each((4, 2s), (5, 4.1s))
  for _ in 0..rejoins {
    expect party.rejoin(2)
    party.play(10, none)
  }

  party.act(2, :freeze)
  expect party.time_allowed(2, turn: 10 * rejoins + 50) == allowed
  expect party.was_sent(0, "gone 2") == (rejoins == 5) and party.rejoin(2) == (rejoins == 4)
}

test "two who keep the game waiting are timed out together" {
  var party = Party.with_keys(4)
  party.freeze([1, 2])
  for who in [1, 2] { expect party.time_allowed(who, turn: 60) == 2s }
  news = party.sent_after(0, "turn 60 0").filter(line => not line.starts_with("agreed"))
  expect news == ["away 1", "away 2", "turn 61 0"]
}

// The `frozen` bots answer nothing after `agreed 10`, and `odd` goes wrong at `turn`.
fn gone_wrong(players: Few, frozen: [Int], odd: Int, turn: Int, patience: Int = 300) -> Party {
  var party = Party.with_keys(players, patience)
  party.freeze(frozen)
  party.diverge(odd, turn)
  party
}

fn Party.expect_repair(edit self, odd: Int, turn: Int) {
  @play(30, none)
  for who, bot in @bots {
    expect not bot.was_absent and not @was_sent(who, "paused {turn}")
    expect @was_sent(who, "diverged {turn}") and @was_sent(who, "agreed {turn}")
    expect bot.restored_to == if who == odd { [turn] } else { [] }
  }

  @finish([])
}

test "a player who would break a tie isn't timed out, and the odd one is repaired" {
  turn = each(11, 30)
  var party = gone_wrong(3, frozen: [2], odd: 1, turn)
  party.thaw_after(90 - party.ticks)
  party.expect_repair(odd: 1, turn)
}

test "a player who never breaks a tie has all of the patience, and then the game pauses" {
  var party = gone_wrong(3, frozen: [2], odd: 1, turn: 11)
  expect party.time_allowed(2, turn: 11) == 30s and party.was_sent(0, "paused 11")
}

test "the reports of a player who has left still make a tie that stops the grace" {
  (is_wrong, allowed) = each((true, 4.1s), (false, 2s))
  var party = Party.with_keys(3, patience: 90)
  party.freeze([2])
  if is_wrong { party.diverge(1, turn: 11) }
  _ = party.play_until(1, "turn 20 0")
  party.bots[1].say("leave")
  party.write(1)
  party.leave(1)
  expect party.was_sent(1, "bye left") and party.time_allowed(2, turn: 60) == allowed
}

test "the grace runs if the others differ, but have a majority" {
  var party = gone_wrong(4, frozen: [3], odd: 1, turn: 11)
  expect party.time_allowed(3, turn: 60) == 2s
  _ = party.play_until(1, "restore 11 32")
}

test "two who freeze aren't overwritten by one who goes wrong" {
  var party = gone_wrong(3, frozen: [0, 1], odd: 2, turn: 11)
  party.thaw_after(80)
  party.expect_repair(odd: 2, turn: 11)
}

test "two of three who freeze have all of the patience, whatever the third reports" {
  var party = Party.with_keys(3, patience: 90)
  party.freeze([0, 1])
  if each(false, true) { party.diverge(2, turn: 11) }
  for who in 0..2 { expect party.time_allowed(who, turn: 60) == 4.1s }
}

test "half of the seats are enough for the grace to run" {
  half = each(1, 2)
  var party = Party.with_keys(2 * half, patience: 90)
  party.freeze(List.filled_by(half, who => who))
  for who in 0..half { expect party.time_allowed(who, turn: 60) == 2s }
}

test "a seat that's away counts towards the half, and one that has left doesn't" {
  (has_left, allowed) = each((false, 4.1s), (true, 2s))
  var party = Party.with_keys(3, patience: 90)
  party.play(5, none)
  if has_left { party.bots[2].say("leave") }
  party.write(2)
  party.leave(2)
  party.freeze([1])
  expect party.time_allowed(1, turn: 60) == allowed
}

test "the grace stops while too few are present, and then goes on from there" {
  var party = Party.with_keys(4)
  party.freeze([2, 3])
  party.play(56, none)
  party.leave(1)
  party.play(30, none)
  party.bots[2].is_frozen = false
  expect party.time_allowed(3, turn: 60) == 2s + 3.1s
}

test "nobody keeps the game waiting if everyone is silent" {
  players = each(1, 3)
  var party = Party.with_keys(players)
  party.freeze(List.filled_by(players, who => who))
  party.thaw_after(90)
  expect party.play_until(0, "turn 61 0") == 2
  expect party.bots.all(bot => not bot.was_absent)
}

test "whichever of the grace and the patience runs out first counts" {
  (grace, patience, turn, allowed) = each((5, 300, 60, 500ms), (100, 10, 11, 1s), (100, 90, 11, 9s))
  var party = Party.with_keys(3, patience, grace: grace)
  party.freeze([2])
  expect party.time_allowed(2, turn) == allowed
}

test "a player has all of the patience to start on a restore, and just the grace after it" {
  var party = Party.with_keys(3)
  party.play(10, none)
  expect party.rejoin(2)
  party.act(2, :freeze)
  _ = party.play_until(2, "restore 11 32")
  party.thaw_after(290)
  _ = party.play_until(0, "turn 70 0")
  party.act(2, :freeze)
  expect party.time_allowed(2, turn: 120) == 2s
}

// Seat 0 is asked for 256 KiB, and then the odd player leaves, so the game needs its reports again.
fn asked_in_vain(speed: Size?) -> Party {
  var party = Party.with_keys(4)
  for edit bot in party.bots { bot.snapshot_size = 262_144 }
  party.bots[0].speed = speed
  party.diverge(2, turn: 10)
  party.play(9, none)
  party.leave(2)
  expect party.was_sent(0, "upload 10") and party.bots[0].turn() == 18
  party
}

test "a donor may start late and upload at 64 KiB a second, while the game waits for them" {
  var party = asked_in_vain(64 << 10)
  party.act(0, :freeze)
  party.thaw_after(each(0, 45, 69, 290))
  party.finish([])
  expect not party.was_sent(0, "bye timeout")
}

test "a donor who stops partway has the grace, and a second for each 64 KiB" {
  var party = asked_in_vain(1)
  party.play(1, none)
  party.act(0, :freeze)
  expect party.time_allowed(0, turn: 68) == 6s
}

test "an upload that has arrived adds nothing to a later wait" {
  var party = asked_in_vain(none)
  party.read(0)
  party.write(0)
  party.act(0, :freeze)
  expect party.time_allowed(0, turn: 68) == 2s
}

type Few = Int where 2 <= it <= 5
type Silence = Int where 45 <= it <= 70  // in ticks, on both sides of the end of the grace
type Event = step(Step) | fall_silent(Who, Silence) | rejoin(Who)

// Party checks each timeout that comes before the patience is up. A slow snapshot takes all of the
// second that it earns, which is longer than the grace.
test "the rules hold as players keep the game waiting" (
  players: Few,
  is_slow: [Bool; 5],
  odd: Who?,
  events: List<Event>,
) {
  set_time_limit(120s)
  var party = Party.with_keys(players, patience: 80, grace: 5)
  for who in 0..players {
    party.bots[who].speed = if is_slow[who] { 32 } else { none }
  }

  if odd is some(who) { party.step(:act(who, :corrupt(1))) }
  party.step(:run)
  for event in events {
    match event {
      :step(step) => party.step(step)
      :fall_silent(who, ticks) => party.play(ticks, who % players)
      :rejoin(who) => _ = party.rejoin(who % players)
    }
  }

  party.play(100 * party.bots.count(bot => bot.is_frozen), none)
  party.finish([])
}
