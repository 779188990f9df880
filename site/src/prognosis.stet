// Works out whether a wall will stop short of a cave-in, from its rock and the support that it has
// had at each hour. Unlike a fitted curve, this needs no trend, and counts a remedy at once.
// creep.stet says which forecast does what.
import ./logbook { Logbook, Reinforcement }
import ./marker { collapse_microns }
import ./support { Remedy }
import ./wall { Wall }

pub type Fate = stops | caves_in

// What comes of a wall if it's left as it is. It's none if the rock and the support don't account
// for the latest reading.
pub fn fate_of(book: Logbook, section: Size) -> Fate? {
  fate_behind(book, section, book.reinforcements_of(section))
}

// What comes of it if it also gets this remedy at that hour.
pub fn fate_with(book: Logbook, section: Size, remedy: Remedy, hour: Size) -> Fate? {
  planned = Reinforcement { section, remedy, hour }
  fate_behind(book, section, book.reinforcements_of(section) + [planned])
}

// Dry schist is taken to squeeze, unless it has closed less than it would have then.
fn fate_behind(book: Logbook, section: Size, added: [Reinforcement]) -> Fate? {
  (ground, load) = (book.worst_ground(section), book.load(section))
  if ground.may_squeeze() {
    squeezing = Wall(ground.rock, load, is_squeezing: true)
    if run_wall(squeezing, book, section, added) is some(fate) { return fate }
  }

  run_wall(Wall(ground.rock, load), book, section, added)
}

// Runs a model of a section's wall from the hour that it was dug, until it stops or caves in. It's
// none if the model misses the latest reading.
fn run_wall(fresh: Wall, book: Logbook, section: Size, added: [Reinforcement]) -> Fate? {
  (dug, latest) = (book.sections[section], book.markers[section].latest())
  var wall = fresh, hour = dug.finished_hour, read_microns = 0
  while not wall.has_stopped() and wall.microns < collapse_microns {
    wall.pass_hour(dug.strength_at(added, hour))
    hour += 1
    if hour <= latest.hour { read_microns = wall.microns }
  }

  if read_microns != latest.microns { return none }
  if wall.microns < collapse_microns { :stops } else { :caves_in }
}
