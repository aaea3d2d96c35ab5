// The searches of a turn whose checksums disagree. Each player who differs from a witness is
// searched for the object at fault.
import ./ballot { Ballot }
import ./debts { Debt }
import ./roster { Roster }
import ./search { Parts, Search, Span }
import ./turns { Seat }

pub type Dispute { searches: List<Search> = [] }

pub fn Dispute.open(ballot: Ballot, witness: Seat, edit roster: Roster) -> Dispute {
  var dispute = Dispute {}
  for seat in ballot.differing_from(witness, roster.seats.present()) {
    dispute.ask_about(ballot.turn, Search.new(seat, witness), edit roster)
  }

  dispute
}

pub fn Dispute.is_searching(self) -> Bool { not @searches.is_empty() }

pub fn Dispute.owed_by(self, turn: Size, seat: Seat) -> List<Debt> {
  waiting = @searches.filter(search => search.is_waiting_for(seat))
  waiting.map(search => Debt.parts(turn, search.span))
}

// Gives a player's answer to each search that's waiting for it.
pub fn Dispute.take_parts(
  edit self,
  turn: Size,
  seat: Seat,
  span: Span,
  parts: Parts,
  edit roster: Roster,
) {
  var searches = replace(edit @searches, [])
  for edit search in searches {
    is_wanted = search.span == span and search.is_waiting_for(seat)
    match if is_wanted { search.answer(seat, parts) } else { none } {
      none => @searches.push(search)
      some(:narrowed(_)) => @ask_about(turn, search, edit roster)
      some(:object(id)) => roster.say_found(turn, search.suspect, search.witness, id)
      some(:no_difference) => give_up(turn, search, edit roster)
    }
  }
}

// Carries on without a player who is no longer present.
pub fn Dispute.drop_player(edit self, ballot: Ballot, seat: Seat, edit roster: Roster) {
  claim identical(roster.seats, old roster.seats)

  stand_in = roster.seats.present().first_where(other => ballot.votes[other] == ballot.votes[seat])
  for search in replace(edit @searches, []) {
    if search.witness == seat and stand_in is some(witness) {
      @ask_about(ballot.turn, Search.new(search.suspect, witness), edit roster)
    } else if search.witness == seat or search.suspect == seat {
      give_up(ballot.turn, search, edit roster)
    } else {
      @searches.push(search)
    }
  }
}

// Begins a round of a search.
fn Dispute.ask_about(edit self, turn: Size, search: Search, edit roster: Roster) {
  for seat in [search.suspect, search.witness] { roster.tell(seat, :probe(turn, search.span)) }
  @searches.push(search)
}

fn give_up(turn: Size, search: Search, edit roster: Roster) {
  roster.tell_everyone(:not_found(turn, search.suspect, search.witness))
}
