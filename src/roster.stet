// Who is still in a game, and what each of them has yet to be told.
import ./message { Message }
import ./turns { Seat }

pub type Roster { pub readonly is_present: List<Bool>, pub readonly mail: List<List<Message>> }
  claim @mail.size == @is_present.size

pub fn Roster.new(players: Size) -> Roster {
  Roster { is_present: List.filled(players, true), mail: List.filled(players, List<Message>()) }
}

pub fn Roster.present(self) -> List<Seat> {
  claim every seat in result { @is_present.get(seat) == true }
  claim every seat in 0..@is_present.size {
    if @is_present[seat] { result.has(seat) }
  }

  var seats = List<Seat>()
  for seat, is_present in @is_present {
    if is_present { seats.push(seat) }
  }

  seats
}

pub fn Roster.remove(edit self, seat: Seat) { @is_present[seat] = false }

pub fn Roster.tell(edit self, seat: Seat, message: Message) {
  proved require if message is :restore(restoration) { restoration.seat == seat }
  proved require message is not :agreed(_)

  @mail[seat].push(message)
}

pub fn Roster.tell_everyone(edit self, message: Message) {
  proved require message is not :restore(_)
  claim told_everyone(old self, self, message)

  for seat in 0..@mail.size {
    if @is_present[seat] { @mail[seat].push(message) }
  }
}

// Each player who is present gets the message once, after their earlier mail.
pub spec fn told_everyone(before: Roster, after: Roster, message: Message) -> Bool {
  after.is_present == before.is_present
    and after.mail.size == before.mail.size == before.is_present.size
    and every seat in 0..before.mail.size {
      after.mail[seat] == before.mail[seat] + if before.is_present[seat] { [message] } else { [] }
    }
}

pub fn Roster.take_mail(edit self, seat: Seat) -> List<Message> { replace(edit @mail[seat], []) }
