// What a timetable gives when it's followed all morning, with no added trouble.
import ./choice { Choice }
import ./mornings { Morning }
import ./pattern { all_open }
import ./score { worst_wait }
import ./shift { Shift }
import ./stations { origins }
import ./timetable { Timetable }

// `waits` has each origin's longest, from the top down.
pub data Figures {
  longest_wait: Int,
  waits: List<Int>,
  waiting: Int,
  reserved_cabins: Int,
  unused_seats: Int,
}

// This takes the same steps as the console does, on a shift of its own.
pub fn rehearse(morning: Morning, timetable: Timetable) -> Figures {
  choice = Choice(all_open, follows_timetable: true)
  var shift = Shift(morning)
  while not shift.is_over() { shift.tick_as(choice, timetable) }
  figures_of(shift)
}

fn figures_of(shift: Shift) -> Figures {
  Figures {
    longest_wait: worst_wait(shift.line, shift.now),
    waits: origins.map(station => shift.line.platform(station).worst_wait(shift.now)),
    waiting: shift.line.waiting(),
    reserved_cabins: shift.line.reserved_cabins,
    unused_seats: shift.line.unused_seats,
  }
}
