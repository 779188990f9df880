// How a section's walls move, hour by hour. The geologist knows this rule, but sees the real walls
// only through readings, and isn't told which of them squeeze.
// It's a toy model, in whole numbers so that a saved drive replays the same way in every browser.
import ./ground { Rock, full_squeeze, squeeze_after }

// Speeds are in microns an hour.
table first_speed(rock: Rock) -> Size {
  :granite => 200
  :gneiss  => 400
  :schist  => 750
  :fault   => 1100
}

// How much of its speed a wall keeps from one hour to the next. With strength to spare it slows
// down, and with too little it speeds up.
fn thousandths_kept(spare_strength: Int) -> Size {
  if spare_strength >= 0 {
    960 - 4 * min(spare_strength, 20)
  } else {
    1030 + min(-spare_strength, 12)
  }
}

// How much farther a wall closes from this speed, if it has this much strength to spare.
pub fn coasting_distance(speed: F64, spare_strength: Size) -> F64 {
  speed * 1000.0 / F64(1000 - thousandths_kept(spare_strength))
}

pub type Wall {
  load: Int,
  is_squeezing: Bool,
  speed: Size,
  age: Size = 0,
  pub readonly microns: Size = 0,
}

pub fn Wall.new(rock: Rock, load: Int, is_squeezing: Bool = false) -> Wall {
  Wall { load, is_squeezing, speed: first_speed(rock) }
}

// A wall only ever keeps a share of its speed, so one that has stopped never moves again.
pub fn Wall.has_stopped(self) -> Bool { @speed == 0 }

pub fn Wall.pass_hour(edit self, strength: Int) {
  claim @microns == old @microns + old @speed

  // A wall that's supported for the worst never speeds up.
  claim if strength >= @load + full_squeeze { @speed <= old @speed }

  // Only a squeeze can speed up a wall that has the strength for its load.
  claim if strength >= @load and @speed > old @speed { @is_squeezing }

  @age += 1
  @microns += @speed
  squeeze = if @is_squeezing { squeeze_after(@age) } else { 0 }
  @speed = @speed * thousandths_kept(strength - @load - squeeze) / 1000
}
