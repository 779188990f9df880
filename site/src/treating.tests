import ./advice { advise }
import ./detours { Detour }
import ./drive { Drive, Order }
import ./ground { Ground }
import ./helpers { advised_stages, meters_of }
import ./mountain { Mountain, MountainNumber }
import ./support { Plan, lightest_for }

fn saving_in(core: [Ground]) -> Saving? {
  var book = Logbook()
  book.record_probe(core)
  best_saving(book)
}

test "a drain is advised if it saves more than its four hours, and not if it only saves four" {
  // Each drained round is 4/II in 8 h, and not 4/III in 12 h.
  expect saving_in(meters_of(8, :gneiss, is_wet: true) + meters_of(12, :granite))
    == Saving { kind: :drain, hours: 8 }
  expect saving_in(meters_of(4, :gneiss, is_wet: true) + meters_of(12, :granite)) is none
}

test "grout pays in a fault, but not in sound rock" {
  // That's one round of 4/III in 12 h, and not two of 2/IV in 10 h each, twice over.
  expect saving_in(meters_of(8, :fault)) == Saving { kind: :grout, hours: 16 }
  expect saving_in(meters_of(20, each(:granite, :gneiss))) is none
}

test "a drain that saves nothing by itself counts the grout that it allows" {
  expect saving_in(meters_of(8, :fault, is_wet: true))
    == Saving { kind: :drain, counts_grout: true, hours: 16 }
}

test "a drain takes no credit for grout that needs no drain" {
  expect saving_in(meters_of(8, :fault) + meters_of(1, :granite, is_wet: true))?.kind == :grout
}

test "a treatment waits while the next round is the same without it" {
  expect saving_in(meters_of(6, :granite) + meters_of(8, :gneiss, is_wet: true)) is none
}

// Digs all the probed ground, a planned round at a time, and adds up their hours. There's no plan
// for the last few meters of a probe, so those are dug in one round.
fn hours_to_dig(take book: Logbook) -> Int {
  var hours = 0
  while book.face < book.seen.size {
    ahead = conditions_ahead(book, book.seen)
    plan = best_plan(book) else Plan {
      length: ahead.size,
      support: lightest_for(ahead.map(meter => meter.load(ahead.size)).max() else 0),
    }

    book.record_advance(ahead[..plan.length].map(meter => meter.ground), plan.support)
    hours += plan.hours()
  }

  hours
}

// Whether the advice is anything but a treatment that fails to save the hours that it promises.
fn keeps_its_word(played: Drive) -> Bool {
  some(:worth_treating(saving)) = advise(played.book)?.reason else return true
  var treated = copy played.book
  treated.record_treatment(saving.kind)
  if saving.counts_grout {
    if best_saving(treated)?.kind != :grout { return false }
    treated.record_treatment(:grout)
  }

  taken = (if saving.kind == :drain { 4 } else { 8 }) + (if saving.counts_grout { 8 } else { 0 })
  hours_to_dig(played.book) - hours_to_dig(treated) >= saving.hours > taken
}

test "on any mountain, each advised treatment saves what it says, and more than it takes" (
  number: MountainNumber,
) {
  set_time_limit(120s)
  for stage in advised_stages(Drive(Mountain(number)), :to_the_end) {
    expect keeps_its_word(stage) and stage.caved_in is none
  }
}

test "so does one that's advised after a detour" (detour: Detour) {
  set_time_limit(120s)
  expect detour.stages().all(keeps_its_word)
}
