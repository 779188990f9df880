// The geologist's cross-section: the likely ground at each meter, and how she knows.
import ./ground { Band, Ground, bands_of, tunnel_length }
import ./logbook { Logbook }
import ./mountain { Line }

// A band that's been found is taken for a forecast band of its rock that starts this near.
const matching_distance = 10

// The band at the end of what's been seen probably goes on for at least this many meters.
const least_run_on = 2

// Only the drawings of the true rock, at the end, are `revealed`.
pub type Evidence = dug | probed | inferred | revealed

pub data Meter { ground: Ground, evidence: Evidence }

pub fn cross_section(book: Logbook, forecast: Line) -> List<Meter> {
  claim result.size == tunnel_length

  // Rock that hasn't been probed or dug is inferred, and no other rock is.
  claim every at, meter in result {
    is_dug = any dug in book.sections { dug.from <= at < dug.from + dug.length }
    is_probed = any hole in book.holes { hole.from <= at < hole.to }
    (meter.evidence == :inferred) == not (is_dug or is_probed)
      and (meter.evidence == :dug) == is_dug
  }

  // A guess is never passed off as something that was seen.
  claim every at, meter in result {
    meter.evidence == :inferred or book.seen.get(at) == meter.ground
  }

  guess = Guess(book.seen, forecast)
  List.filled_by(tunnel_length, at => {
    if at >= book.seen.size {
      return Meter { ground: guess.ground_at(at, forecast), evidence: :inferred }
    }

    Meter { ground: book.seen[at], evidence: if at < book.face { :dug } else { :probed } }
  })
}

// The last ground that was seen goes on `until` some meter. After that comes the forecast, moved
// along by `shift` meters.
type Guess { ground: Ground, until: Int, shift: Int }

fn Guess.new(seen: [Ground], forecast: Line) -> Guess {
  found = bands_of(seen)
  expected = bands_of(forecast)
  last = found.last() else return Guess { ground: forecast[0], until: 0, shift: 0 }
  least = last.to + least_run_on
  if counterpart(last, expected) is some(band) {
    until = max(last.from + band.thickness(), least)
    return Guess { ground: last.ground, until, shift: until - band.to }
  }

  // A band that the forecast missed says nothing about the others, so an earlier one sets the
  // shift.
  shifts = found.filter_map(band => band.from - (try counterpart(band, expected)).from)
  Guess { ground: last.ground, until: least, shift: shifts.last() else 0 }
}

fn counterpart(found: Band, expected: [Band]) -> Band? {
  alike = expected.filter(band => band.ground.rock == found.ground.rock)
  nearest = try alike.min_by(band => (band.from - found.from).abs())
  if (nearest.from - found.from).abs() <= matching_distance { nearest } else { none }
}

fn Guess.ground_at(self, meter: Int, forecast: Line) -> Ground {
  if meter < @until { @ground } else { forecast[(meter - @shift).clamp(0, tunnel_length - 1)] }
}
