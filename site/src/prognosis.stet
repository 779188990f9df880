// Works out whether a wall will stop short of a cave-in, from its rock and the support that it has
// had at each hour. Unlike a fitted curve, this needs no trend, and counts a remedy at once.
import ./logbook { Logbook, Reinforcement }
import ./marker { collapse_microns }
import ./support { Remedy }
import ./wall { Wall }

pub type Fate = stops | caves_in

// What comes of a wall if it's left as it is.
pub fn fate_of(book: Logbook, section: Size) -> Fate? {
  fate_behind(book, section, book.reinforcements_of(section))
}

// What comes of it if it also gets this remedy at that hour.
pub fn fate_with(book: Logbook, section: Size, remedy: Remedy, hour: Size) -> Fate? {
  planned = Reinforcement { section, remedy, hour }
  fate_behind(book, section, book.reinforcements_of(section) + [planned])
}

// It's none if the rock and the support don't account for the latest reading.
fn fate_behind(book: Logbook, section: Size, added: [Reinforcement]) -> Fate? {
  dug = book.sections[section]
  ground = book.worst_ground(section)
  latest = book.markers[section].latest()

  // Dry schist is taken to squeeze, unless it has closed less than it would have then.
  for is_squeezing in [ground.may_squeeze(), false] {
    var wall = Wall(ground.rock, book.load(section), is_squeezing: is_squeezing)
    var at = dug.finished_hour
    var read_microns = 0
    while not wall.has_stopped() and wall.microns < collapse_microns {
      wall.pass_hour(dug.strength_at(added, at))
      at += 1
      if at <= latest.hour { read_microns = wall.microns }
    }

    if read_microns == latest.microns {
      return if wall.microns < collapse_microns { :stops } else { :caves_in }
    }
  }

  none
}
