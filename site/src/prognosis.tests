import ./helpers { drive_on, drive_then, left_in_the_fault, meters_of }
import ./neglect { Neglect }
import ./real_walls { is_doomed }

test "two hours can decide whether a new lining stops a wall" {
  book = drive_on(5, left_in_the_fault()).book
  expect fate_with(book, 3, :new_lining, 70) == :stops
  expect fate_with(book, 3, :new_lining, 72) == :caves_in
}

test "there's no prognosis for a wall whose reading its rock and support don't explain" {
  var book = Logbook()
  book.record_advance(meters_of(6, :granite), :spot_bolts)
  book.pass_hour()
  book.record_reading(0, 80_000)
  expect fate_with(book, 0, :new_lining, 1) is none
}

test "a prognosis is right, except that it may fear the worst of dry schist" (
  neglect: Neglect,
  remedy: Remedy,
) {
  set_time_limit(120s)
  for stage in neglect.stages() {
    if stage.book.has_remedy(0, remedy) { break }
    foreseen = fate_with(stage.book, 0, remedy, stage.book.hour)
    if is_doomed(drive_then(stage, [:reinforce(0, remedy)]), 0) {
      expect foreseen == :caves_in
    } else {
      expect foreseen == :stops or (foreseen == :caves_in and neglect.ground.may_squeeze())
    }
  }
}
