// One attempt on a mountain. It carries out the geologist's orders against the hidden truth, and
// writes what they show into her logbook.
import json { Json }
import ./ground
import ./logbook { Logbook }
import ./marker { collapse_microns }
import ./mountain { Mountain }
import ./support { Plan, Remedy }
import ./wall { Wall }

pub const probe_reach = 20

pub type Order =
  | probe
  | read_markers
  | advance(plan: Plan)
  | reinforce(section: Size, remedy: Remedy)

pub Order is Json

pub fn Order.hours(self) -> Size {
  match self {
    :probe => 5
    :read_markers => 2
    :advance(plan) => plan.hours()
    :reinforce(_, remedy) => remedy.hours
  }
}

// Whether the crew could do it, which isn't to say that it's wise.
pub fn Order.is_possible(self, book: Logbook) -> Bool {
  match self {
    :probe => book.probed_ahead().size < probe_length(book)
    :read_markers => not book.markers.is_empty()
    :advance(plan) => plan.length <= book.meters_left()
    :reinforce(section, remedy) =>
      section < book.sections.size and not book.has_remedy(section, remedy)
  }
}

pub fn probe_length(book: Logbook) -> Size { min(probe_reach, book.meters_left()) }

pub type Drive {
  pub readonly mountain: Mountain,
  pub readonly book: Logbook,
  pub readonly caved_in: Size? = none,
  walls: List<Wall> = [],
}
  // What the logbook says was seen is what's really there.
  claim every meter, seen in @book.seen { seen == @mountain.truth[meter] }

pub fn Drive.new(take mountain: Mountain) -> Drive { Drive { mountain, book: Logbook() } }

pub fn Drive.accepts(self, order: Order) -> Bool { @caved_in is none and order.is_possible(@book) }

// An order that isn't accepted changes nothing, and one that a cave-in interrupts isn't finished.
pub fn Drive.carry_out(edit self, order: Order) {
  if not @accepts(order) { return }

  // The crew props a section before anything else, so a remedy helps from its first hour.
  if order is :reinforce(section, remedy) { @book.record_reinforcement(section, remedy) }
  for _ in 0..order.hours() {
    @pass_hour()
    if @caved_in is not none { return }
  }

  match order {
    :probe => @book.record_probe(@mountain.truth[@book.face..@book.face + probe_length(@book)])
    :read_markers => for section, wall in @walls { @book.record_reading(section, wall.microns) }
    :advance(plan) => @finish_round(plan)
    :reinforce(_, _) => {}
  }
}

fn Drive.pass_hour(edit self) {
  @book.pass_hour()
  for section, edit wall in @walls { wall.pass_hour(@book.strength(section)) }
  @caved_in = @walls.find_where(wall => wall.microns >= collapse_microns)
}

fn Drive.finish_round(edit self, plan: Plan) {
  (from, to) = (@book.face, @book.face + plan.length)
  exposed = @mountain.truth[from..to]
  worst = ground.worst(exposed, plan.length)
  is_squeezing = worst == @mountain.squeezing.ground
    and from < @mountain.squeezing.to
    and @mountain.squeezing.from < to
  @walls.push(Wall(worst.rock, worst.load(plan.length), is_squeezing: is_squeezing))
  @book.record_advance(exposed, plan.support)
}
