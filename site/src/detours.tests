// Generated drives that leave the advice for a while, in or near the squeezing schist.
import ./drive { Drive, Order }
import ./helpers { advised_stages, after_advice }
import ./mountain { Mountain, MountainNumber }
import ./support { Plan, Remedy }
import ./treatment { Treatment }

pub type Few = Int where 0 <= it <= 5
pub type Lead = Int where 1 <= it <= 30

// A remedy goes to the section that's so many behind the newest.
pub type Move =
  | dig(Plan)
  | probe
  | treat(Treatment)
  | read_markers(times: Few)
  | reinforce(behind: Few, remedy: Remedy)

pub type Moves = List<Move> where it.size <= 5

// The detour begins with a `round` of her own, `lead` meters before the end of the schist, which
// she may probe and grout first.
pub data Detour {
  mountain: MountainNumber,
  lead: Lead,
  is_grouted: Bool,
  round: Plan,
  moves: Moves,
}

// This many orders give the advice time to deal with whatever the detour did.
const advised_afterward = 20

// The drive after each order of the detour, and after each piece of the advice that follows it.
pub fn Detour.stages(self) -> List<Drive> {
  start = Drive(Mountain(@mountain))
  var played = after_advice(start, :to_meter(start.mountain.squeezing.to - @lead))
  var stages = List<Drive>()
  first: List<Move> = if @is_grouted { [:probe, :treat(:grout)] } else { [] }
  for move in first + [Move.dig(@round)] + @moves {
    for order in move.orders(played.book.sections.size) {
      played.carry_out(order)
      stages.push(played)
    }
  }

  stages.append(advised_stages(played, :times(advised_afterward)))
  stages.filter(stage => stage.caved_in is none)
}

fn Move.orders(self, sections: Size) -> List<Order> {
  match self {
    :dig(plan) => [:advance(plan)]
    :probe => [:probe]
    :treat(kind) => [:treat(kind)]
    :read_markers(times) => List.filled(times, Order.read_markers)
    :reinforce(behind, remedy) => [:reinforce(max(sections - 1 - behind, 0), remedy)]
  }
}
