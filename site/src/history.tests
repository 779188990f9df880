import random
import ./helpers { dig, drain, grout, toward_the_wet_fault, untreated_save }
import ./support { Remedy, Support }

test "the diary says what each job found, and leaves out an order that couldn't be done" {
  orders: List<Order> = [
    :read_markers, :probe, dig(4, :spot_bolts), :read_markers, :read_markers,
    :reinforce(7, :long_bolts), :reinforce(0, :long_bolts),
  ]
  expect replay(Saved { orders }).diary.map(entry => "{entry.hour} {entry.text}") == [
    "5 Probed gneiss at 0–19 m, schist at 19–20 m.",
    "11 Dug S1 with class I: gneiss at 0–4 m.",
    "13 Read 1 marker.",
    "15 Read 1 marker, and found 1 accelerating.",
    "19 Long bolts for S1 installed.",
  ]
}

test "the diary says which meters were treated, and a treatment is never against a hold" {
  played =
    replay(Saved { mountain: 3, orders: toward_the_wet_fault() + [grout, grout, drain, grout] })
  expect played.diary[4..].map(entry => "{entry.hour} {entry.text}")
    == ["37 Grouted 12–17 m.", "41 Drained 17–20 m.", "49 Grouted 17–20 m."]
  expect is_on_hold(played.book()) and not played.diary.any(entry => entry.is_against_hold)
}

test "a round counts as against a hold only if the hold was there when it began" {
  diary = replay(Saved { orders: List.filled(6, dig(4, :shotcrete)) + [Order.probe] }).diary
  expect diary.filter(entry => entry.is_against_hold).map(entry => entry.hour) == [48]
}

test "any drive reads back as it was saved" (saved: Saved) {
  expect json.try_decode<Saved>(json.encode(saved)) == saved
}

fn microns_read(played: History) -> Int {
  played.book().markers.sum(marker => marker.readings.sum(reading => reading.microns))
}

// Orders of each kind that there was before treatments. The seed decides how rash they are.
fn scattered_orders(seed: Size) -> List<Order> {
  var rng = random.new(seed), orders = List<Order>()
  for _ in 0..80 {
    orders.push(match rng.below(8) {
      0 => :probe
      1 | 2 => :read_markers
      3 => :reinforce(rng.below(20), Remedy.all[rng.below(3)])
      else => dig(2 + rng.below(3 + seed % 3), Support.all[min(rng.below(4 + seed), 3)])
    })
  }

  orders
}

// The totals in these two tests come from the program as it was before treatments.
test "a drive that followed the old advice replays to the same hours, readings and ending" {
  played = replay(json.try_decode<Saved>(untreated_save) else panic("an old save can't be read"))
  expect played.ending == :handed_over and played.book().hour == 451
  expect microns_read(played) == 4_359_595
}

test "so do old drives that wandered, on many mountains" {
  set_time_limit(120s)
  drives = List.filled_by(200, seed => {
    replay(Saved { mountain: seed + 1, orders: scattered_orders(seed) })
  })

  endings = (
    drives.count(played => played.ending == :handed_over),
    drives.count(played => played.ending is some(:caved_in(_))),
  )
  expect (endings, drives.sum(played => played.book().hour), drives.sum(microns_read))
    == ((7, 180), 62_368, 118_840_595)
}
