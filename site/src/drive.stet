// One attempt on a mountain. It carries out the geologist's orders against the hidden truth, and
// writes what they show into her logbook.
import json { Json }
import ./logbook { Logbook, ProbeHole, Reinforcement, Section, TreatedGround }
import ./marker { Reading, collapse_microns }
import ./mountain { Mountain }
import ./support { Plan, Remedy }
import ./treatment { Treatment }
import ./wall { Wall }

pub const probe_reach = 20

pub type Order =
  | probe
  | read_markers
  | advance(plan: Plan)
  | reinforce(section: Size, remedy: Remedy)
  | treat(kind: Treatment)

pub Order is Json

pub fn Order.hours(self) -> Size {
  match self {
    :probe => 5
    :read_markers => 2
    :advance(plan) => plan.hours()
    :reinforce(_, remedy) => remedy.hours
    :treat(kind) => kind.hours
  }
}

// Whether the crew could do it, which isn't to say that it's wise.
pub fn Order.is_possible(self, book: Logbook) -> Bool {
  match self {
    :probe => book.probed_ahead().size < probe_length(book)
    :read_markers => not book.markers.is_empty()
    :advance(plan) => plan.length <= book.meters_left()
    :reinforce(section, remedy) =>
      section < book.sections.size and not book.has_remedy(section, remedy)
    :treat(kind) => not book.treatable(kind).is_empty()
  }
}

pub fn probe_length(book: Logbook) -> Size { min(probe_reach, book.meters_left()) }

pub type Drive {
  pub readonly mountain: Mountain,
  pub readonly book: Logbook,
  pub readonly caved_in: Size? = none,
  walls: List<Wall> = [],
}
  // What the logbook says was seen is what's really there.
  claim every meter, seen in @book.seen { seen == @mountain.truth[meter] }
  // Every wall has a marker.
  claim @walls.size == @book.markers.size
  // There's a cave-in exactly when a wall has closed by 150 mm, and it's at such a wall.
  claim match @caved_in {
    some(section) => section < @walls.size and @walls[section].microns >= 150_000
    none => every wall in @walls { wall.microns < 150_000 }
  }

pub fn Drive.new(take mountain: Mountain) -> Drive { Drive { mountain, book: Logbook() } }

pub fn Drive.accepts(self, order: Order) -> Bool {
  // Short of a cave-in, any round that fits can be dug, and any section can be read or given a
  // remedy that it hasn't had. A treatment needs something to treat, hold or no hold.
  claim if @caved_in is none {
    match order {
      :probe => result == (@book.seen.size < min(@book.face + 20, 120))
      :read_markers => result == (@book.sections.size > 0)
      :advance(plan) => result == (@book.face + plan.length <= 120)
      :reinforce(section, remedy) => result
        == (section < @book.sections.size and every added in @book.reinforcements {
          (added.section, added.remedy) != (section, remedy)
        })
      :treat(kind) => result == (@book.treatable(kind).size > 0)
    }
  } else {
    not result
  }

  @caved_in is none and order.is_possible(@book)
}

spec fn has_finished(order: Order, before: Drive, after: Drive) -> Bool {
  before.accepts(order) and after.caved_in is none
}

// An order that isn't accepted changes nothing, and one that a cave-in interrupts isn't finished.
pub fn Drive.carry_out(edit self, order: Order) {
  claim identical(@mountain, old @mountain)
  claim if not old @accepts(order) { identical(self, old self) }
  claim if has_finished(order, old self, self) { @book.hour == old @book.hour + order.hours() }

  // A finished round is recorded with the length and class that were ordered, and nothing else is.
  claim if order is :advance(plan) and has_finished(order, old self, self) {
    @book.sections
      == old @book.sections + [
        Section {
          from: old @book.face,
          length: plan.length,
          support: plan.support,
          finished_hour: @book.hour,
        },
      ]
  } else {
    @book.sections == old @book.sections
  }

  // A remedy is listed as it was ordered, and no other order touches that list.
  claim if order is :reinforce(section, remedy) and old @accepts(order) {
    @book.reinforcements
      == old @book.reinforcements + [Reinforcement { section, remedy, hour: old @book.hour }]
  } else {
    @book.reinforcements == old @book.reinforcements
  }

  // A finished treatment is listed with just the meters that were offered, and nothing else is.
  claim if order is :treat(kind) and has_finished(order, old self, self) {
    @book.treatments
      == old @book.treatments
        + [TreatedGround { kind, meters: old @book.treatable(kind), finished_hour: @book.hour }]
  } else {
    @book.treatments == old @book.treatments
  }

  // A treatment shows no new rock, and leaves the logbook's ground as it was found.
  claim if order is :treat(_) {
    @book.seen == old @book.seen and @book.face == old @book.face
  }

  // A hole is recorded only where one was drilled, so no other rock can be drawn as probed.
  claim if order is :probe and has_finished(order, old self, self) {
    @book.holes == old @book.holes + [ProbeHole { from: @book.face, to: min(@book.face + 20, 120) }]
  } else {
    @book.holes == old @book.holes
  }

  // A reading adds each wall's true closure to its marker, and no other order touches a marker.
  claim if order is :read_markers and has_finished(order, old self, self) {
    has_read(@walls, old @book, @book)
  } else {
    every index, before in old @book.markers { identical(@book.markers[index], before) }
  }

  // So neither bolts nor time can make an alarm go away.
  claim if order is not :read_markers {
    every index, before in old @book.markers {
      after = @book.markers[index]
      (if before.is_accelerating() { after.is_accelerating() })
        and (if before.is_overdue(old @book.hour) { after.is_overdue(@book.hour) })
    }
  }

  // A new marker has only the zero at which it was set.
  claim every index in old @book.markers.size..@book.markers.size {
    @book.markers[index].readings == [Reading { hour: @book.hour, microns: 0 }]
  }

  if not @accepts(order) { return }

  // The crew props a section before anything else, so a remedy helps from its first hour.
  if order is :reinforce(section, remedy) { @book.record_reinforcement(section, remedy) }
  @pass_hours(order.hours())
  if @caved_in is not none { return }

  match order {
    :probe => @book.record_probe(@mountain.truth[@book.face..@book.face + probe_length(@book)])
    :read_markers => @read_markers()
    :advance(plan) => @finish_round(plan)
    :reinforce(_, _) => {}
    :treat(kind) => @book.record_treatment(kind)
  }
}

// The clock stops early at a cave-in.
fn Drive.pass_hours(edit self, hours: Size) {
  // The walls move unseen.
  claim identical(@book.markers, old @book.markers) and @book.hour >= old @book.hour
  claim if @caved_in is none { @book.hour == old @book.hour + hours }

  for _ in 0..hours {
    @book.pass_hour()
    for section, edit wall in @walls { wall.pass_hour(@book.strength(section)) }
    @caved_in = @walls.find_where(wall => wall.microns >= collapse_microns)
    if @caved_in is not none { return }
  }
}

fn Drive.read_markers(edit self) {
  claim has_read(@walls, old @book, @book)

  for section, wall in @walls {
    invariant has_read(@walls[..section], old @book, @book)
    invariant every index in section..@walls.size {
      identical(@book.markers[index], old @book.markers[index])
    }

    @book.record_reading(section, wall.microns)
  }
}

// Each of these walls has one new reading, which is its closure at this hour.
spec fn has_read(walls: [Wall], before: Logbook, after: Logbook) -> Bool {
  walls.size <= min(before.markers.size, after.markers.size) and every index, wall in walls {
    after.markers[index].readings
      == before.markers[index].readings + [Reading { hour: after.hour, microns: wall.microns }]
  }
}

fn Drive.finish_round(edit self, plan: Plan) {
  @book.record_advance(@mountain.truth[@book.face..@book.face + plan.length], plan.support)
  section = @book.sections.size - 1
  (rock, load) = (@book.worst_ground(section).rock, @book.load(section))
  is_squeezing = @mountain.squeezing.has(@book.worst_meter(section))
  @walls.push(Wall(rock, load, is_squeezing: is_squeezing))
}
