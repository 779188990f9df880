// Where things go in the drawing of the mountain. Lengths along the tunnel are to scale, and
// heights aren't.
import random
import ./ground { Band, tunnel_length }

pub const width = 1280
pub const height = 320
pub const axis = 222
pub const roof = axis - 17
pub const floor = axis + 17
pub const base = 294
pub const label_y = base - 8

pub const pixels_per_meter = 9
const portal = 100

// How far from the axis a round shows the rock.
pub const exposed_depth = 31

pub fn x_of(meter: Int) -> Int { portal + meter * pixels_per_meter }

pub fn middle_of(from: Int, to: Int) -> F64 { F64(x_of(from) + x_of(to)) / 2.0 }

// How contacts run away from the tunnel. They all `lean` one way, `fan` out from the middle of the
// mountain, and bend by up to `fold` pixels.
pub data Structure { lean: F64, fan: F64 = 0.0, fold: F64 = 0.0 }

// The surface survey gives only the general dip.
pub fn mapped_structure(mountain_number: Int) -> Structure {
  Structure { lean: if mountain_number % 2 == 1 { 0.35 } else { -0.35 } }
}

pub fn true_structure(mountain_number: Int) -> Structure {
  var rng = random.new(mountain_number)
  Structure {
    ..mapped_structure(mountain_number),
    fan: 2.0 * rng.float() - 1.0,
    fold: 10.0 + 10.0 * rng.float(),
  }
}

// A band's name goes below the tunnel, where the band has leaned away a little.
pub fn label_x(band: Band, structure: Structure) -> F64 {
  middle_of(band.from, band.to) - structure.lean * F64(label_y - axis - exposed_depth)
}

// The corners of a band, for a polygon. The outer bands run on past the portals.
pub fn outline(band: Band, structure: Structure) -> Text {
  from = if band.from == 0 { -40 } else { band.from }
  to = if band.to == tunnel_length { tunnel_length + 40 } else { band.to }
  (contact(from, structure) + contact(to, structure).reversed()).join(" ")
}

pub fn contact(meter: Int, structure: Structure) -> List<Text> {
  slope = structure.lean + structure.fan * (F64(meter) / F64(tunnel_length) - 0.5)
  var points = List<Text>()
  for y in 0..=base by 7 {
    // A contact is upright beside the tunnel, so that it lines up with the meters drawn there.
    rise = F64(axis - y - (axis - y).clamp(-exposed_depth, exposed_depth))
    x = F64(x_of(meter)) + slope * rise + structure.fold * (rise / 28.0).sin()
    points.push("{x.to_fixed(1)},{y}")
  }

  points
}

// A path round the mountain, whose ridge is different for each number.
pub fn skyline(mountain_number: Int) -> Text {
  var rng = random.new(mountain_number)
  brow = axis - exposed_depth - 4
  var path = "M 0 {base} V {floor} H {x_of(0)} V {brow}"
  for meter in 3..tunnel_length by 3 {
    bulk = (F64(meter) * 180.0 / F64(tunnel_length)).to_radians().sin().pow(0.6)
    peaks = 1.0 - (F64(meter + mountain_number * 7) / 11.0).sin().abs()
    y = F64(brow) - bulk * (104.0 + 62.0 * peaks + 14.0 * rng.float())
    path += " L {x_of(meter)} {y.to_fixed(1)}"
  }

  "{path} L {x_of(tunnel_length)} {brow} V {floor} H {width} V {base} Z"
}
