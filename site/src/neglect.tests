// Generated drives with one section, which is read on time but otherwise left to itself.
import ./drive { Drive, Order, idle_hour }
import ./ground { Band, Ground, Rock }
import ./helpers { drive_then, grout }
import ./mountain { Mountain }
import ./support { Plan, Remedy }

// A reading takes two more hours, and so is never late.
pub type Wait = Int where 0 <= it <= 22
pub type Waits = List<Wait> where it.size <= 6
pub type Age = Int where 0 <= it <= 70
pub type Remedies = List<(Age, Remedy)> where it.size <= 2

// She reads the section after each of the `waits`, and then as seldom as she may. She gives it each
// of the `remedies` once it's that many hours old.
pub data Neglect {
  ground: Ground,
  does_squeeze: Bool,
  is_grouted: Bool,
  round: Plan,
  waits: Waits,
  remedies: Remedies,
}

const hours_followed = 100

// The drive at each hour that she could give an order, until it caves in.
pub fn Neglect.stages(self) -> List<Drive> {
  treated: List<Order> = if @is_grouted { [:probe, grout] } else { [] }
  var played = drive_then(Drive(@mountain()), treated + [:advance(@round)]), stages = List<Drive>()
  dug = played.book.hour
  while played.caved_in is none and played.book.hour < dug + hours_followed {
    stages.push(played)
    marker = played.book.markers[0]
    unread = played.book.hour - marker.latest().hour
    due = @remedies.first_where(
      ((age, remedy)) => played.book.hour >= dug + age
        and unread + remedy.hours <= 22
        and not played.book.has_remedy(0, remedy)
    )
    if due is some((_, remedy)) {
      played.carry_out(:reinforce(0, remedy))
    } else if unread >= (@waits.get(marker.readings.size - 1) else 22) {
      played.carry_out(:read_markers)
    } else {
      idle_hour(edit played)
    }
  }

  stages
}

// The rest is dry granite, so that no other section gets into trouble.
fn Neglect.mountain(self) -> Mountain {
  var made = Mountain(1)
  made.truth.fill(Ground { rock: :granite })
  made.truth[..@round.length].fill(@ground)
  to = if @does_squeeze and @ground.may_squeeze() { @round.length } else { 0 }
  made.squeezing = Band { from: 0, to, ground: @ground }
  made
}
