// The time to beat, which is what a drive takes if it follows every piece of advice.
import ./advice { advise }
import ./drive { Drive }
import ./mountain { Mountain, MountainNumber }

// A drive takes about a hundred orders, so this many means that the advice is going in circles.
const most_orders = 1000

pub fn par_hours(number: MountainNumber) -> Size {
  var careful = Drive(Mountain(number))
  follow_advice(edit careful)
  careful.book.hour
}

fn follow_advice(edit played: Drive) {
  for _ in 0..most_orders {
    if played.caved_in is not none { return }
    next = advise(played.book) else return
    played.carry_out(next.order)
  }

  panic("the advice never finishes the tunnel")
}
