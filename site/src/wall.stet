// How a section's walls move, hour by hour. The geologist knows this rule, but sees the real walls
// only through readings, and isn't told which of them squeeze.
// It's a toy model, in whole numbers so that a saved drive replays the same way in every browser.
import ./ground { Rock, full_squeeze, squeeze_after }
import ./support { thousandths_kept }

// Speeds are in microns an hour.
table first_speed(rock: Rock) -> Size {
  :granite => 200
  :gneiss  => 400
  :schist  => 750
  :fault   => 1100
}

pub type Wall {
  load: Int,
  is_squeezing: Bool,
  speed: Size,
  age: Size = 0,
  pub readonly microns: Size = 0,
}

pub fn Wall.new(rock: Rock, load: Int, is_squeezing: Bool = false) -> Wall {
  Wall { load, is_squeezing, speed: first_speed(rock) }
}

// A wall only ever keeps a share of its speed, so one that has stopped never moves again.
pub fn Wall.has_stopped(self) -> Bool { @speed == 0 }

pub fn Wall.pass_hour(edit self, strength: Int) {
  claim @microns == old @microns + old @speed

  // A wall that's supported for the worst never speeds up.
  claim if strength >= @load + full_squeeze { @speed <= old @speed }

  // Only a squeeze can speed up a wall that has the strength for its load.
  claim if strength >= @load and @speed > old @speed { @is_squeezing }

  @age += 1
  @microns += @speed
  squeeze = if @is_squeezing { squeeze_after(@age) } else { 0 }
  @speed = @speed * thousandths_kept(strength - @load - squeeze) / 1000
}
