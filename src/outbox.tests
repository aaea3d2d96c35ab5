import ./turns { Turn }

pub fn messages_in(runs: [Run]) -> List<Message> {
  runs.flat_map(run => List.filled(run.count, run.message))
}

fn key() -> Message { :key(List.filled(16, 0)) }

fn turn(number: Int) -> Message { :turn(Frozen.of(Turn { number, actions: [] })) }

type Kind = Int where 0 <= it < 5

test "all that's added is taken once, and in order" (batches: List<List<Kind>>) {
  samples: List<Message> = [:refused, :queued(2), :queued(3), key(), turn(1)]
  var outbox = Outbox.new()
  for kinds in batches {
    for kind in kinds { outbox.add(samples[kind]) }
    expect messages_in(outbox.take_all()) == kinds.map(kind => samples[kind])
    expect outbox.is_sending() == not kinds.is_empty()
  }
}

test "a client who is as far behind as can be may send any number of commands" {
  var outbox = Outbox.new()
  for number in 1..=100 {
    outbox.add(turn(number))
    outbox.add(key())
    for i in 0..500 {
      outbox.add(if i < 128 { :queued(number + 2) } else { :refused })
    }
  }

  expect not outbox.is_full() and outbox.take_all().size == 400
}

test "mixing in keys, or reporting turns unread, fills an outbox until it's taken" {
  is_turns = each(false, true)
  var outbox = Outbox.new()
  for number in 1..=256 {
    expect not outbox.is_full()
    outbox.add(if is_turns { turn(number) } else { key() })
    outbox.add(:refused)
  }

  expect outbox.is_full()
  _ = outbox.take_all()
  expect not outbox.is_full()
}
