// A meter of ground as the crew will meet it: what was found there, and what's been done to it.
// Every load is worked out from one of these, so none can overlook a treatment.
import ./ground {
  Ground, RoundLength, full_squeeze, load_per_extra_meter, longest_round, water_load,
}
import ./treatment { Treatment }

pub const grout_relief = 10
pub const grout_extra_span = 2

pub data Condition {
  ground: Ground,
  is_drained: Bool = false,
  is_grouted: Bool = false,
  // This is only for planning a round. A real wall comes under its squeeze little by little.
  is_known_to_squeeze: Bool = false,
} where ground.may_squeeze() or not is_known_to_squeeze

pub fn Condition.holds_water(self) -> Bool { @ground.is_wet and not @is_drained }

// Water washes grout out, and no meter gets the same treatment twice.
pub fn Condition.can_take(self, kind: Treatment) -> Bool {
  match kind {
    :drain => @holds_water()
    :grout => not @holds_water() and not @is_grouted
  }
}

// The longest round that doesn't loosen this meter.
pub fn Condition.span(self) -> RoundLength {
  if @is_grouted {
    min(@ground.rock.span + grout_extra_span, longest_round)
  } else {
    @ground.rock.span
  }
}

// How hard this meter presses on its support, when it's dug in a round of this length.
pub fn Condition.load(self, length: RoundLength) -> Int {
  loosening = max(length - @span(), 0) * load_per_extra_meter
  water = if @holds_water() { water_load } else { 0 }
  relief = if @is_grouted { grout_relief } else { 0 }
  squeeze = if @is_known_to_squeeze { full_squeeze } else { 0 }
  @ground.rock.load + loosening + water - relief + squeeze
}

// No treatment makes any round harder to hold.
claim every meter: Condition {
  every length: RoundLength {
    Condition { ..meter, is_drained: true }.load(length) <= meter.load(length)
      and Condition { ..meter, is_grouted: true }.load(length) <= meter.load(length)
  }
}

// A round has to be supported for its worst meter. This is that meter's position in the round.
pub fn find_worst(round: [Condition], length: RoundLength) -> Size {
  require not round.is_empty()
  claim result < round.size

  // It has the highest load. In a tie the weaker rock counts, and then the nearer meter.
  claim every at, other in round {
    (worst, load) = (round[result], round[result].load(length))
    other.load(length) <= load
      and (if other.load(length) == load { other.ground.rock.load <= worst.ground.rock.load })
      and (if other.load(length) == load and other.ground.rock == worst.ground.rock {
        result <= at
      })
  }

  var found: Size = 0
  for at, meter in round {
    if meter.severity(length) > round[found].severity(length) { found = at }
  }

  found
}

fn Condition.severity(self, length: RoundLength) -> (Int, Int) {
  (@load(length), @ground.rock.load)
}
