// What the real walls are doing, which the tests hold the forecasts and the advice against.
import ./drive { Drive, real_wall }

// Whether a section's real wall has caved in, or will if it gets no more support.
pub fn is_doomed(played: Drive, section: Size) -> Bool {
  var wall = real_wall(played, section)
  strength = played.book.strength(section)
  for _ in 0..500 {
    if wall.microns >= 150_000 { return true }
    wall.pass_hour(strength)
  }

  false
}

// The sections whose walls are really gathering speed, whatever their markers show.
pub fn speeding_up(played: Drive) -> List<Size> {
  played.book.section_indexes().filter(section => {
    var wall = real_wall(played, section)
    start = wall.microns
    wall.pass_hour(played.book.strength(section))
    middle = wall.microns
    wall.pass_hour(played.book.strength(section))
    wall.microns - middle > middle - start
  })
}
