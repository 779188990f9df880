// The drive that's under way, and the round that's being planned.
import storage
import widgets/dialog
import widgets/toasts
import ./advice { advise }
import ./creep
import ./drive { Order }
import ./explanation
import ./ground { RoundLength }
import ./history { Change, Saved }
import ./mountain { MountainNumber }
import ./outlook
import ./par
import ./planning
import ./squeeze
import ./support { Plan, Support }

const first_plan = Plan { length: 4, support: :shotcrete }

live saved = storage.slot("drive", Saved {}, on.outside_change: forget_choices())
live replayed = history.replay(@saved.value)

var chosen_plan: Plan? = none
var chosen_section: Size? = none

pub live is_save_unreadable = @saved.is_unreadable
pub live number = @replayed.number()
pub live book = @replayed.book()
pub live ending = @replayed.ending
pub live par_hours = par.par_hours(@number)
pub live diary = @replayed.diary
pub live holds_ignored = @diary.count(entry => entry.is_against_hold)
pub live likely = outlook.cross_section(@book, @replayed.forecast())
pub live ahead = planning.conditions_ahead(@book, @likely_ground)
pub live squeezed_section = squeeze.shown_by(@book, @likely_ground)
pub live trends = @book.section_indexes().map(section => creep.trend_of(@book, section))
pub live recommended = advise(@book)
pub live recommended_round = advice.recommend_round(@book)
pub live is_on_hold = advice.is_on_hold(@book)
pub live revealed = @replayed.revealed()

live likely_ground = @likely.map(meter => meter.ground)

// The section whose chart is shown.
pub live selected = @chosen_section else @troubled else @most_telling

live troubled: Size? = match (@ending, @recommended?.reason) {
  (some(:caved_in(section)), _) => section

  // A section that's only being watched for a trend has no curve to show yet.
  (_, some(:doubt(_, :no_trend_yet))) => none
  (_, some(:hold(section, _) | :doubt(section, _))) => section
  else => none
}

// The newest section that has a fit, or else the one that's nearest to having one.
live most_telling =
  @trends.find_last_where(trend => trend != :too_early) else @book.section_indexes().first()

// Until she chooses otherwise, the next round is like the last.
live wanted_plan = @chosen_plan else @last_plan else first_plan

live last_plan =
  @book.sections.last().map(last => Plan { length: last.length, support: last.support })

live meters_to_dig = if @ending is none { @book.meters_left() } else { 0 }

// The last round is cut short at the far portal, and after that there's none to plan.
pub live plan = RoundLength.of(min(@wanted_plan.length, @meters_to_dig))
  .map(length => Plan { ..@wanted_plan, length })

pub fn choose_length(length: RoundLength) { @chosen_plan = Plan { ..@wanted_plan, length } }

pub fn choose_support(support: Support) { @chosen_plan = Plan { ..@wanted_plan, support } }

pub fn choose_recommended_round() {
  if @recommended_round is some(round) { @chosen_plan = round }
}

pub fn can_give(order: Order) -> Bool { @replayed.accepts(order) }

pub fn select(section: Size) { @chosen_section = section }

// She may advance during a hold, but not by accident.
pub action give(order: Order) {
  skip if running

  if order is :advance(_) and @is_on_hold {
    is_sure = await dialog.confirm(
      "Advance against the hold?",
      detail: explanation.alarms(@book).join(" "),
      accept: "Advance anyway",
      decline: "Keep holding",
      is_destructive: true,
    )
    if not is_sure { return }
  }

  carry_out(order)
}

pub fn follow_advice() {
  order = @recommended?.order else return
  @chosen_section = none
  carry_out(order)
}

fn carry_out(order: Order) {
  if not save(:give(order)) { return }

  // The chart stays on a section that's been reinforced, until the face moves on.
  if order is :reinforce(section, _) { @chosen_section = section }
  if order is :advance(_) { (@chosen_section, @chosen_plan) = (none, none) }
}

pub fn start(mountain: MountainNumber) {
  if save(:start(mountain)) { forget_choices() }
}

pub fn give_up() { _ = save(:give_up) }

// Every write goes through here, so that it applies only to the drive that she was looking at.
fn save(change: Change) -> Bool {
  (shown, before) = (@replayed, @saved.value)
  if @saved.change(it => shown.apply(edit it, change)) { return true }
  if @saved.value != before {
    toasts.show("That wasn't done, since another tab has changed the drive.", kind: :warning)
  }

  false
}

// When the drive is replaced, the chosen section may be gone, and an open question is out of date.
fn forget_choices() {
  give.stop()
  (@chosen_section, @chosen_plan) = (none, none)
}
