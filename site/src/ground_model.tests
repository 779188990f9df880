// Compares a drive with a slow model of the ground, written from the rules' own words and numbers.
import ./drive { Drive, real_wall }
import ./ground { Ground, Rock }
import ./helpers { dig, meters }
import ./logbook { TreatedGround }
import ./mountain { Mountain, MountainNumber }
import ./support { Plan }
import ./treatment { Treatment }
import ./wall { Wall }

data Model {
  truth: List<Ground>,
  face: Size = 0,
  probed_to: Size = 0,
  drained: Set<Size> = Set(),
  grouted: Set<Size> = Set(),
}

table load_and_longest_round(rock: Rock) -> (Int, Int) {
  :granite => (10, 6)
  :gneiss  => (20, 4)
  :schist  => (30, 3)
  :fault   => (40, 2)
}

fn Model.is_wet(self, meter: Size) -> Bool { @truth[meter].is_wet and not @drained.has(meter) }

fn Model.offer(self, kind: Treatment) -> List<Size> {
  meters(0, @probed_to).filter(
    meter => meter >= @face and match kind {
      :drain => meter < @face + 12 and @is_wet(meter)
      :grout => meter < @face + 8 and not @is_wet(meter) and not @grouted.has(meter)
    }
  )
}

fn Model.load(self, meter: Size, length: Int) -> Int {
  var (load, longest) = load_and_longest_round(@truth[meter].rock)
  if @is_wet(meter) { load += 6 }
  if @grouted.has(meter) { (load, longest) = (load - 10, min(longest + 2, 6)) }
  if length > longest { load + 3 * (length - longest) } else { load }
}

fn Model.next_wall(self, length: Size, mountain: Mountain) -> Wall {
  ranked = meters(@face, @face + length)
    .sorted_by(meter => (-@load(meter, length), -Int(@truth[meter].rock), meter))
  worst = ranked[0]
  Wall(@truth[worst].rock, @load(worst, length), is_squeezing: mountain.squeezing.has(worst))
}

// What's done at one face. The shifts are repeated until the tunnel is through.
data Shift { should_probe: Bool, treatments: List<Treatment>, round: Plan }

test "whatever is ordered, the meters that are treated and the walls are those of the model" (
  number: MountainNumber,
  shifts: List<Shift>,
) {
  set_time_limit(120s)
  var played = Drive(Mountain(number))
  var model = Model { truth: played.mountain.truth }
  while not shifts.is_empty() and model.face < 120 {
    shift = shifts[played.book.sections.size % shifts.size]
    if shift.should_probe {
      played.carry_out(:probe)
      model.probed_to = min(model.face + 20, 120)
    }

    for kind in shift.treatments {
      (offer, before) = (model.offer(kind), played.book)
      expect before.treatable(kind) == offer
      played.carry_out(:treat(kind))
      finished_hour = before.hour + if kind == :drain { 4 } else { 8 }
      added = played.book.treatments[before.treatments.size..]
      expect if offer.is_empty() {
        added.is_empty()
      } else {
        added == [TreatedGround { kind, meters: offer, finished_hour }]
      }

      edit treated = if kind == :drain { model.drained } else { model.grouted }
      for meter in offer { treated.add(meter) }
    }

    length = min(shift.round.length, 120 - model.face)
    played.carry_out(dig(length, shift.round.support))
    section = played.book.sections.size - 1
    expect real_wall(played, section) == model.next_wall(length, played.mountain)

    // This keeps the round standing, whatever its class.
    played.carry_out(:reinforce(section, :new_lining))
    model.face += length
  }
}
