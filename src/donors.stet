// Those of a turn's majority who may yet supply its snapshot. They're asked one at a time, in the
// order of their seats.
import ./ballot { Ballot }
import ./roster { Roster }
import ./turns { Seat }

pub type Donors {
  seats: List<Seat>,
  pub readonly uploader: Seat? = none,  // The one who has been asked.
}

// There are none if there's no majority.
pub fn Donors.new(ballot: Ballot, present: [Seat]) -> Donors {
  majority = ballot.majority()
  Donors { seats: present.filter(seat => ballot.votes[seat] == majority) }
}

pub fn Donors.is_empty(self) -> Bool { @seats.is_empty() }

pub fn Donors.has(self, seat: Seat) -> Bool { @seats.has(seat) }

pub fn Donors.first(self) -> Seat? { @seats.first() }

// Asks the first of them, unless they've been asked already.
pub fn Donors.ask(edit self, turn: Size, edit roster: Roster) {
  if @uploader is not none { return }
  donor = @seats.first() else return
  @uploader = donor
  roster.ask_for_snapshot(donor, turn)
}

pub fn Donors.remove(edit self, seat: Seat) {
  @seats.retain(donor => donor != seat)
  if @uploader == seat { @uploader = none }
}
