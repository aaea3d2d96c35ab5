// A turn whose checksums disagree. Each player who differs is searched for the object at fault.
import ./ballot { Ballot, Checksum }
import ./roster { Roster }
import ./search { Parts, Search, Span }
import ./turns { Seat }

pub type Dispute { pub readonly ballot: Ballot, searches: List<Search> = [] }

pub fn Dispute.open(ballot: Ballot, edit roster: Roster) -> Dispute {
  var dispute = Dispute { ballot }
  roster.tell_everyone(:diverged(ballot.turn))
  if dispute.pauses_game() { roster.tell_everyone(:paused(ballot.turn)) }

  // Without a majority nobody is known to be right, but it still helps to know what differs.
  present = roster.present()
  majority = ballot.majority()
  witness = present.first_where(seat => ballot.votes[seat] == majority) else present[0]
  for seat in present {
    if ballot.votes[seat] != ballot.votes[witness] {
      dispute.ask_about(Search.new(seat, witness), edit roster)
    }
  }

  dispute
}

pub fn Dispute.pauses_game(self) -> Bool {
  claim if every checksum: Checksum { not @ballot.is_won_by(checksum) } { result }

  @ballot.majority() is none
}

// Gives a player's answer to each search that's waiting for it.
pub fn Dispute.take_parts(edit self, seat: Seat, span: Span, parts: Parts, edit roster: Roster) {
  var searches = replace(edit @searches, [])
  for edit search in searches {
    is_wanted = search.span == span and search.is_waiting_for(seat)
    match if is_wanted { search.answer(seat, parts) } else { none } {
      none => @searches.push(search)
      some(:narrowed(_)) => @ask_about(search, edit roster)
      some(:object(id)) =>
        roster.tell_everyone(:found(@ballot.turn, search.suspect, search.witness, id))
      some(:no_difference) => @give_up(search, edit roster)
    }
  }
}

// Carries on without a player who is no longer in the roster.
pub fn Dispute.drop_player(edit self, seat: Seat, edit roster: Roster) {
  stand_in = roster.present().first_where(other => @ballot.votes[other] == @ballot.votes[seat])
  for search in replace(edit @searches, []) {
    if search.witness == seat and stand_in is some(witness) {
      @ask_about(Search.new(search.suspect, witness), edit roster)
    } else if search.witness == seat or search.suspect == seat {
      @give_up(search, edit roster)
    } else {
      @searches.push(search)
    }
  }
}

// Begins a round of a search.
fn Dispute.ask_about(edit self, search: Search, edit roster: Roster) {
  for seat in [search.suspect, search.witness] {
    roster.tell(seat, :probe(@ballot.turn, search.span))
  }

  @searches.push(search)
}

fn Dispute.give_up(self, search: Search, edit roster: Roster) {
  roster.tell_everyone(:not_found(@ballot.turn, search.suspect, search.witness))
}
