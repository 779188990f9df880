import ./drive { Order }
import ./helpers { untreated_to_meter, dig, drive_after, grout, meters_of, up_to_the_schist }

fn plan_for(core: [Ground]) -> Plan? {
  var book = Logbook()
  book.record_probe(core)
  best_plan(book)
}

test "weaker rock gets shorter rounds, and water a heavier class" {
  expect plan_for(meters_of(20, :granite)) == Plan { length: 6, support: :spot_bolts }
  expect plan_for(meters_of(20, :gneiss)) == Plan { length: 4, support: :shotcrete }
  expect plan_for(meters_of(20, :gneiss, is_wet: true)) == Plan { length: 4, support: :girders }
  expect plan_for(meters_of(20, :fault, is_wet: true)) == Plan { length: 2, support: :arches }
}

test "a round stops short of a fault" {
  expect plan_for(meters_of(5, :granite) + meters_of(5, :fault))
    == Plan { length: 5, support: :spot_bolts }
}

test "there's no plan until the probe covers a full round" {
  expect plan_for(meters_of(each(0, 3), :gneiss)) is none
  expect plan_for(meters_of(4, :gneiss)) is not none
}

fn plan_after_girders_in_schist(then: [Order]) -> Plan? {
  best_plan(drive_after(up_to_the_schist() + [dig(3, :girders), :probe] + then).book)
}

test "a squeezed section raises the class for the rest of its band, but a precaution doesn't" {
  bolt = Order.reinforce(5, :long_bolts)
  expect plan_after_girders_in_schist([bolt])?.support == :girders
  expect plan_after_girders_in_schist(List.filled(5, Order.read_markers) + [bolt])?.support
    == :arches
}

test "grouted rock gets longer, lighter rounds, but a known squeeze still counts" {
  grouted = up_to_the_schist() + [:probe, grout]
  expect best_plan(drive_after(grouted).book) == Plan { length: 5, support: :shotcrete }
  shown = [dig(4, :shotcrete)] + List.filled(6, Order.read_markers) + [:reinforce(5, :long_bolts)]
  expect best_plan(drive_after(grouted + shown).book) == Plan { length: 4, support: :girders }
}

test "a squeezed round that ends in granite doesn't raise the class for the granite" {
  across = untreated_to_meter(37) + [dig(3, :girders), :probe] + List.filled(5, Order.read_markers)
  book = drive_after(across + [:reinforce(11, :long_bolts)]).book
  expect book.face == 40 and book.markers[11].is_accelerating()
  expect best_plan(book) == Plan { length: 6, support: :shotcrete }
}
