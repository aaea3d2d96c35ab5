// Those of a turn's majority who may yet supply its snapshot. They're asked one at a time, in the
// order of their seats.
import ./ballot { Ballot }
import ./roster { Roster, is_by_seat }
import ./snapshot { Restoration, Snapshot }
import ./turns { Seat }

pub type Donors {
  seats: List<Seat>,
  pub readonly uploader: Seat? = none,  // The one who has been asked.
}

// There are none if there's no majority.
pub fn Donors.new(ballot: Ballot, present: [Seat]) -> Donors {
  majority = ballot.majority()
  Donors { seats: present.filter(seat => ballot.votes[seat] == majority) }
}

pub fn Donors.is_empty(self) -> Bool { @seats.is_empty() }

pub fn Donors.has(self, seat: Seat) -> Bool { @seats.has(seat) }

pub fn Donors.first(self) -> Seat? { @seats.first() }

// Makes the first of them the uploader.
pub fn Donors.choose(edit self) -> Seat? {
  @uploader = @seats.first()
  @uploader
}

pub fn Donors.remove(edit self, seat: Seat) {
  @seats.retain(donor => donor != seat)
  if @uploader == seat { @uploader = none }
}

// Whom a donor's snapshot restores. That's nobody unless it's the majority's.
pub fn restorations_from(snapshot: Snapshot, ballot: Ballot, roster: Roster) -> List<Restoration> {
  claim is_by_seat(result)
  claim every restoration in result { restoration.ballot == ballot }
  claim result.is_empty() or ballot.is_won_by(snapshot.checksum)
  claim if ballot.is_won_by(snapshot.checksum) {
    restores_all_in_need(result, ballot, snapshot, roster)
  }

  var restorations = List<Restoration>()
  for seat, state in roster.seats.states {
    needed = match state {
      :present => snapshot.restoration_for(seat, ballot)
      :rejoining => snapshot.rejoin_for(seat, ballot)
      :away | :leaving | :left => none
    }

    if needed is some(restoration) { restorations.push(restoration) }
  }

  restorations
}

// There's one restoration for each player who is present and reported another checksum, and for
// each who is waiting to rejoin.
pub spec fn restores_all_in_need(
  restorations: [Restoration],
  ballot: Ballot,
  snapshot: Snapshot,
  roster: Roster,
) -> Bool {
  (every restoration in restorations {
    restoration.snapshot == snapshot
      and roster.presence().get(restoration.seat) == (not restoration.is_rejoin)
      and roster.seats.is_rejoining(restoration.seat) == restoration.is_rejoin
  })
    and every seat in 0..roster.presence().size {
      is_odd = ballot.votes.get(seat) is some(some(own)) and own != snapshot.checksum
      if roster.seats.is_rejoining(seat) or (roster.presence()[seat] and is_odd) {
        any restoration in restorations { restoration.seat == seat }
      }
    }
}
