// A turn whose checksums disagree. First each player who differs is searched for the object at
// fault. Then any who are unstable have to go, and one of the majority is asked for a snapshot to
// restore the rest from.
import ./ballot { Ballot, Checksum }
import ./debts { Debt }
import ./donors { Donors }
import ./roster { Roster }
import ./search { Parts, Search, Span }
import ./turns { Seat }

pub type Dispute {
  pub readonly ballot: Ballot,
  searches: List<Search> = [],
  pub readonly donors: Donors,
}

pub fn Dispute.open(ballot: Ballot, edit roster: Roster) -> Dispute {
  // The game isn't paused if someone is there to supply a majority's snapshot.
  claim every seat in 0..roster.seats.presence().size {
    if roster.seats.presence()[seat]
        and ballot.votes.get(seat) is some(some(vote))
        and ballot.is_won_by(vote) {
      not result.pauses_game()
    }
  }

  present = roster.seats.present()
  var dispute = Dispute { ballot, donors: Donors.new(ballot, present) }
  roster.tell_everyone(:diverged(ballot.turn))
  if dispute.pauses_game() { roster.tell_everyone(:paused(ballot.turn)) }

  // Without a majority nobody is known to be right, but it still helps to know what differs.
  witness = dispute.donors.first() else present[0]
  for seat in dispute.differing_from(witness, roster) {
    dispute.ask_about(Search.new(seat, witness), edit roster)
  }

  dispute
}

pub fn Dispute.pauses_game(self) -> Bool {
  claim if every checksum: Checksum { not @ballot.is_won_by(checksum) } { result }

  @donors.is_empty() or @ballot.majority() is none
}

pub fn Dispute.owed_by(self, seat: Seat) -> List<Debt> {
  if @wants_snapshot_from(seat) { return [:snapshot(@ballot.turn)] }
  waiting = @searches.filter(search => search.is_waiting_for(seat))
  waiting.map(search => Debt.parts(@ballot.turn, search.span))
}

// Gives a player's answer to each search that's waiting for it.
pub fn Dispute.take_parts(edit self, seat: Seat, span: Span, parts: Parts, edit roster: Roster) {
  var searches = replace(edit @searches, [])
  for edit search in searches {
    is_wanted = search.span == span and search.is_waiting_for(seat)
    match if is_wanted { search.answer(seat, parts) } else { none } {
      none => @searches.push(search)
      some(:narrowed(_)) => @ask_about(search, edit roster)
      some(:object(id)) => roster.say_found(@ballot.turn, search.suspect, search.witness, id)
      some(:no_difference) => @give_up(search, edit roster)
    }
  }

  @ask_for_snapshot(edit roster)
}

// An odd player who has to be dismissed now, in place of another restore.
pub fn Dispute.unstable_player(self, roster: Roster) -> Seat? {
  claim if result is some(seat) {
    roster.seats.presence().get(seat) == true
      and roster.restores_before(seat, @ballot.turn) >= 3
      and @ballot.outvotes(seat, roster.seats.presence())
  }

  if not @searches.is_empty() { return none }
  majority = try @ballot.majority()
  witness = try roster.seats.present().first_where(seat => @ballot.votes[seat] == majority)
  odd = @differing_from(witness, roster)
  odd.first_where(seat => roster.is_out_of_restores(seat, @ballot.turn))
}

pub fn Dispute.wants_snapshot_from(self, seat: Seat) -> Bool { @donors.uploader == seat }

// Call this when the donor who was asked has sent a snapshot that isn't the majority's.
pub fn Dispute.reject_snapshot(edit self, seat: Seat, edit roster: Roster) {
  claim @ballot == old @ballot and roster.seats.presence() == (old roster.seats).presence()

  @drop_donor(seat, edit roster)
  @ask_for_snapshot(edit roster)
}

// Carries on without a player who is no longer in the roster.
pub fn Dispute.drop_player(edit self, seat: Seat, edit roster: Roster) {
  claim @ballot == old @ballot and roster.seats.presence() == (old roster.seats).presence()

  stand_in =
    roster.seats.present().first_where(other => @ballot.votes[other] == @ballot.votes[seat])
  for search in replace(edit @searches, []) {
    if search.witness == seat and stand_in is some(witness) {
      @ask_about(Search.new(search.suspect, witness), edit roster)
    } else if search.witness == seat or search.suspect == seat {
      @give_up(search, edit roster)
    } else {
      @searches.push(search)
    }
  }

  if @donors.has(seat) { @drop_donor(seat, edit roster) }
  @ask_for_snapshot(edit roster)
}

fn Dispute.differing_from(self, witness: Seat, roster: Roster) -> List<Seat> {
  roster.seats.present().filter(seat => @ballot.votes[seat] != @ballot.votes[witness])
}

// Begins a round of a search.
fn Dispute.ask_about(edit self, search: Search, edit roster: Roster) {
  for seat in [search.suspect, search.witness] {
    roster.tell(seat, :probe(@ballot.turn, search.span))
  }

  @searches.push(search)
}

fn Dispute.give_up(self, search: Search, edit roster: Roster) {
  roster.tell_everyone(:not_found(@ballot.turn, search.suspect, search.witness))
}

// This waits for the searches, since a restore destroys the state that they ask about. It also
// waits for the unstable to be dismissed, since they may be the only ones who differ.
fn Dispute.ask_for_snapshot(edit self, edit roster: Roster) {
  if not @searches.is_empty() or @donors.uploader is not none { return }
  donor = @donors.first() else return
  if @differing_from(donor, roster).is_empty() or @unstable_player(roster) is not none { return }
  @donors.ask(@ballot.turn, edit roster)
}

fn Dispute.drop_donor(edit self, seat: Seat, edit roster: Roster) {
  @donors.remove(seat)
  if not @donors.is_empty() { return }
  roster.tell_everyone(:paused(@ballot.turn))

  // If the majority have all gone, those who are waiting may yet get a later turn from the rest.
  if roster.seats.present().any(other => @ballot.votes[other] == @ballot.votes[seat]) {
    roster.turn_away_rejoiners()
  }
}
