import ./helpers { dig }

test "the diary says what each job found, and leaves out an order that couldn't be done" {
  orders: List<Order> = [
    :read_markers, :probe, dig(4, :spot_bolts), :read_markers, :read_markers,
    :reinforce(7, :long_bolts), :reinforce(0, :long_bolts),
  ]
  expect replay(Saved { orders }).diary.map(entry => "{entry.hour} {entry.text}") == [
    "5 Probed gneiss at 0–19 m, schist at 19–20 m.",
    "11 Dug S1 with class I: gneiss at 0–4 m.",
    "13 Read 1 marker.",
    "15 Read 1 marker, and found 1 accelerating.",
    "19 Long bolts for S1 installed.",
  ]
}

test "a round counts as against a hold only if the hold was there when it began" {
  diary = replay(Saved { orders: List.filled(6, dig(4, :shotcrete)) + [Order.probe] }).diary
  expect diary.filter(entry => entry.is_against_hold).map(entry => entry.hour) == [48]
}

test "any drive reads back as it was saved" (saved: Saved) {
  expect json.try_decode<Saved>(json.encode(saved)) == saved
}
