// Whole games in which players drop and come back, which Party checks against the rules.
import clock { FakeRandom }
import ./party { Party, Step, Who }

with Random = FakeRandom.new()

type Few = Int where 1 <= it <= 6
type Event = step(Step) | drop(Who) | rejoin(Who) | command(Who) | play(Few)

fn Party.undergo(edit self, events: [Event]) {
  for event in events {
    match event {
      :step(step) => @step(step)
      :drop(who) => @step(:act(who, :leave))
      :rejoin(who) => _ = @rejoin(who % @bots.size)
      :command(who) => @step(:act(who, :command))
      :play(ticks) => @play(ticks, none)
    }
  }

  @finish([])
}

test "the rules hold as players drop and rejoin" (
  players: Few,
  is_brief: Bool,
  events: List<Event>,
) {
  set_time_limit(120s)
  var party = Party.with_keys(players, patience: 10, hold: if is_brief { 1s } else { 2m })
  party.undergo(events)
}

test "the rules hold as players rejoin during a repair or a tie" (
  players: Few,
  odd: [Who; 2],
  ticks: Who,
  events: List<Event>,
) {
  set_time_limit(120s)
  var party = Party.with_keys(players + 1, patience: 30)
  for who in odd { party.step(:act(who, :corrupt(1))) }
  party.play(ticks % 11, none)
  party.undergo(events)
}

test "two come back from a restored player, who drops just after uploading" {
  var party = Party.with_keys(3, patience: 30)
  for who in 0..2 { party.step(:act(who, :corrupt(1))) }
  party.undergo([:play(1), :rejoin(0), :step(:run), :rejoin(1), :rejoin(0), :play(1), :drop(2)])
  for who in 0..2 { expect party.bots[who].rejoined_at > 0 }
}

// What a bot was sent, from the first line that begins with `first`, without its turns and pings.
fn Party.news(self, who: Int, first: Str) -> Text {
  lines = @bots[who].lines
  start = lines.find_where(line => line.starts_with(first)) else return ""
  lines[start..].filter(line => not line.starts_with("turn ") and line != "ping").join(", ")
}

fn Party.times_sent(self, who: Int, start: Str) -> Int {
  @bots[who].lines.count(line => line.starts_with(start))
}

fn Party.drop_after(edit self, who: Int, turn: Int) {
  _ = @play_until(who, "agreed {turn}")
  @leave(who)
}

test "the others play on while a seat is away, and it comes back to the next turn" {
  var party = Party.with_keys(3)
  party.drop_after(2, turn: 10)
  expect party.play_until(0, "agreed 80") <= 71
  expect party.rejoin(2)
  party.finish([])

  turn = party.bots[2].rejoined_at
  expect 81 <= turn <= 82 and party.was_sent(0, "upload {turn}")
  expect party.news(2, "agreed 10").contains("delay 2, restore {turn} 32, agreed {turn},")
  for who in 0..2 {
    expect party.news(who, "back 2").starts_with("back 2, agreed {turn},")
    expect party.times_sent(who, "away 2") == 1 and party.times_sent(who, "diverged") == 0
  }

  expect party.departures_played(2) == 0
}

test "a silent link is replaced with no break in the others' turns" {
  var party = Party.with_keys(3)
  party.play(10, none)
  party.act(2, :freeze)
  party.play(10, none)
  expect party.rejoin(2) and party.bots[2].lines.last() == "bye replaced"
  party.play(80, none)
  for who in 0..2 {
    expect party.news(who, "away 2").contains("back 2") and party.bots[who].turn() == 100
  }

  party.finish([])
}

test "a player who is timed out is away, and has left once the hold is over" {
  var party = Party.with_keys(3, patience: 10, hold: 1s)
  party.act(2, :freeze)
  _ = party.play_until(2, "bye timeout")
  expect party.was_sent(0, "away 2") and party.play_until(0, "gone 2") == 10
  expect not party.rejoin(2)
  party.finish([])
}

test "a key works five times, and those restores don't make a player unstable" {
  var party = Party.with_keys(3)
  for turn in 10..=50 by 10 {
    party.drop_after(2, turn)
    expect party.rejoin(2)
  }

  party.play(10, none)
  party.diverge(2, turn: 70)
  party.drop_after(2, turn: 75)
  expect party.was_sent(2, "restore 70 32")
  party.play(1, none)
  expect party.times_sent(0, "away 2") == 5 and party.times_sent(0, "back 2") == 5
  expect party.was_sent(0, "gone 2") and not party.rejoin(2)
  party.finish([])
}

test "a player who got no snapshot can try again" {
  var party = Party.with_keys(3)
  party.drop_after(2, turn: 10)
  for who in 0..2 { party.act(who, :lie) }
  expect party.rejoin(2)
  _ = party.play_until(2, "bye no-snapshot")
  party.bots[0].is_liar = false
  expect party.rejoin(2)
  _ = party.play_until(1, "back 2")
  expect party.times_sent(1, "upload") == 1
  expect party.times_sent(1, "paused") == 0 and party.times_sent(1, "gone") == 0
  party.finish([])
}

test "one of two players comes back, unless they differed" {
  var party = Party.with_keys(2)
  if each(false, true) {
    party.diverge(1, turn: 10)
    _ = party.play_until(1, "paused 10")
    party.leave(1)
    expect not party.rejoin(1)
    expect party.news(0, "away 1")
      .replace("not-found 10 1 0, ", "")
      .starts_with("away 1, agreed 10, gone 1")
  } else {
    party.drop_after(1, turn: 10)
    expect party.rejoin(1)
    _ = party.play_until(0, "back 1")
  }

  party.finish([])
}

test "a player who rejoins during a search isn't probed, and gets the repair's snapshot" {
  var party = Party.with_keys(4)
  party.drop_after(3, turn: 10)
  party.diverge(2, turn: 20)
  _ = party.play_until(2, "diverged 20")
  expect party.rejoin(3)
  party.finish([])
  expect party.was_sent(2, "found 20 2 0 77") and party.times_sent(3, "probe") == 0
  expect party.times_sent(0, "upload") == 1
  for who in 2..4 { expect party.was_sent(who, "restore 20 32") }
  for who in 0..4 {
    expect party.bots[who].lines.count(line => line == "agreed 20") == 1
  }
}

test "a rejoin's snapshot earns time on its way up and down" {
  var party = Party.with_keys(3, patience: 10)
  for edit bot in party.bots {
    bot.snapshot_size = 262_144
    bot.speed = 64 << 10
  }

  party.drop_after(2, turn: 10)
  expect party.rejoin(2)
  party.finish([])
  expect party.was_sent(0, "back 2")
  for who in 0..3 { expect not party.was_sent(who, "bye timeout") }
}

test "an upload that broke off earns nothing after a rejoin" {
  var party = Party.with_keys(3, patience: 20)
  for edit bot in party.bots { bot.snapshot_size = 250_000 }
  party.bots[0].speed = 250_000
  party.diverge(2, turn: 3)
  _ = party.play_until(0, "upload 3")
  party.play(5, none)
  expect party.bots[0].is_uploading
  party.leave(0)
  _ = party.play_until(2, "restore 3 250000")
  expect party.was_sent(1, "upload 3")

  party.bots[0].speed = none
  expect party.rejoin(0)
  _ = party.play_until(0, "turn 30 0")
  party.act(0, :freeze)
  _ = party.play_until(0, "bye timeout")
  expect party.was_sent(0, "agreed 30") and not party.was_sent(0, "agreed 31")

  first_tick = party.bots[0].sent_at["turn 31 0"] + 1
  expect 100ms * (party.ticks - first_tick) == 2s
}
