// Generated drives that leave the advice for a while, in or near the squeezing schist.
import ./advice { advise }
import ./drive { Drive, Order }
import ./mountain { Mountain, MountainNumber }
import ./support { Plan, Remedy }
import ./treatment { Treatment }

pub type Few = Int where 0 <= it <= 5
pub type Lead = Int where 1 <= it <= 30

// A remedy goes to the section that's so many behind the newest.
pub type Move =
  | dig(Plan)
  | probe
  | treat(Treatment)
  | read_markers(times: Few)
  | reinforce(behind: Few, remedy: Remedy)

pub type Moves = List<Move> where it.size <= 5

// The detour begins with a `round` of her own, `lead` meters before the end of the schist, which
// she may probe and grout first.
pub data Detour {
  mountain: MountainNumber,
  lead: Lead,
  is_grouted: Bool,
  round: Plan,
  moves: Moves,
}

// This many orders give the advice time to deal with whatever the detour did.
const advised_afterward = 20

// The drive after each order of the detour, and after each piece of the advice that follows it.
pub fn Detour.stages(self) -> List<Drive> {
  var played = Drive(Mountain(@mountain)), stages = List<Drive>()
  advise_up_to(edit played, played.mountain.squeezing.to - @lead)
  first: List<Move> = if @is_grouted { [:probe, :treat(:grout)] } else { [] }
  for move in first + [Move.dig(@round)] + @moves {
    for order in move.orders(played.book.sections.size) {
      played.carry_out(order)
      stages.push(played)
    }
  }

  for _ in 0..advised_afterward {
    played.carry_out(advise(played.book)?.order else break)
    stages.push(played)
  }

  stages.filter(stage => stage.caved_in is none)
}

fn Move.orders(self, sections: Size) -> List<Order> {
  match self {
    :dig(plan) => [:advance(plan)]
    :probe => [:probe]
    :treat(kind) => [:treat(kind)]
    :read_markers(times) => List.filled(times, Order.read_markers)
    :reinforce(behind, remedy) => [:reinforce(max(sections - 1 - behind, 0), remedy)]
  }
}

// Follows the advice, but cuts the last round short so that the face stops at this meter.
pub fn advise_up_to(edit played: Drive, meter: Int) {
  while played.book.face < meter {
    var order = advise(played.book)?.order else panic("the advice stopped early")
    if edit order is :advance(plan) { plan.length = min(plan.length, meter - played.book.face) }
    played.carry_out(order)
    if played.caved_in is not none { panic("the advice led to a cave-in") }
  }
}
