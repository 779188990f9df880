// The hidden truth about a mountain, and the imperfect forecast that was made from its surface.
import random { Rng }
import ./ground { Band, Ground, Rock, bands_of, tunnel_length }

const rocks_met: List<Rock> = [
  :granite, :granite, :gneiss, :gneiss, :schist, :schist, :fault, :fault,
]

// The forecast misplaces each contact between bands by up to this many meters.
const worst_drift = 6

pub const mountain_count = 9999

pub type MountainNumber = Int where 1 <= it <= mountain_count, "Choose a number from 1 to 9999."

// The ground at each meter of the tunnel's line.
pub type Line = List<Ground> where it.size == tunnel_length

pub data Mountain {
  number: MountainNumber,
  truth: Line,
  // One band of schist presses harder than it looks. Only the markers can tell which.
  squeezing: Band,
  forecast: Line,
  missed_fault: Band,
}

// The same number always gives the same mountain.
pub fn Mountain.new(number: MountainNumber) -> Mountain {
  var rng = random.new(number)
  rocks = order_rocks(edit rng)
  var truth = lay_out(rocks, edit rng)

  // Wet schist gets the heaviest class anyway, which would hide its squeeze.
  squeezing = Band { ..choose_band(truth, :schist, edit rng), ground: Ground { rock: :schist } }
  truth[squeezing.from..squeezing.to].fill(squeezing.ground)
  missed_fault = choose_band(truth, :fault, edit rng)
  forecast = survey_surface(truth, missed_fault, edit rng)
  Mountain { number, truth, squeezing, forecast, missed_fault }
}

// Both portals are in sound rock, and no two neighbors are alike.
fn order_rocks(edit rng: Rng) -> List<Rock> {
  var rocks = rocks_met
  loop {
    rng.shuffle(edit rocks)
    has_twins = any i in 1..rocks.size { rocks[i - 1] == rocks[i] }
    if not (has_twins or rocks[0].is_weak or rocks[rocks.size - 1].is_weak) { return rocks }
  }
}

table chance_of_water(rock: Rock) -> F64 {
  :granite => 0.2
  :gneiss  => 0.35
  :schist  => 0.3
  :fault   => 0.65
}

fn lay_out(rocks: [Rock], edit rng: Rng) -> List<Ground> {
  shares = rocks.map(rock => if rock == :fault { rng.between(4, 7) } else { rng.between(14, 22) })
  var meters = List<Ground>()
  for index, rock in rocks {
    end = tunnel_length * shares[..index + 1].sum() / shares.sum()
    is_wet = index > 0 and rng.float() < chance_of_water(rock)
    meters.grow_by(end - meters.size, Ground { rock, is_wet })
  }

  meters
}

fn choose_band(meters: [Ground], rock: Rock, edit rng: Rng) -> Band {
  rng.choice(bands_of(meters).filter(band => band.ground.rock == rock))
    else panic("every mountain has every rock")
}

// The survey misses one fault and all of the water. Its errors carry over from one contact to the
// next, which is why finding one contact says something about those beyond it.
fn survey_surface(truth: [Ground], missed: Band, edit rng: Rng) -> List<Ground> {
  var forecast = List<Ground>(), drift = 0
  for band in bands_of(truth) {
    if band == missed { continue }
    drift = (drift + rng.between(-3, 3)).clamp(-worst_drift, worst_drift)
    end = if band.to == tunnel_length {
      tunnel_length
    } else {
      max(band.to + drift, forecast.size + 3)
    }

    forecast.grow_by(end - forecast.size, Ground { rock: band.ground.rock })
  }

  forecast
}
