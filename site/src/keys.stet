// The keyboard's shortcuts.
import widgets/shortcuts { Command }
import ./session

pub type Action = follow | use_round | advance | probe | drain | grout | read_markers

pub const commands: List<Command<Action>> = [
  Command { id: :follow, label: "Follow the advice", keys: "f" },
  Command { id: :use_round, label: "Use the recommended round", keys: "u" },
  Command { id: :advance, label: "Dig the planned round", keys: "a" },
  Command { id: :probe, label: "Drill a probe", keys: "p" },
  Command { id: :drain, label: "Drain the ground ahead", keys: "d" },
  Command { id: :grout, label: "Grout the ground ahead", keys: "g" },
  Command { id: :read_markers, label: "Read the markers", keys: "r" },
]

pub fn run(pressed: Action) {
  match pressed {
    :follow => session.follow_advice()
    :use_round => session.choose_recommended_round()
    :advance => session.give(:advance(session.plan else return))
    :probe => session.give(:probe)
    :drain => session.give(:treat(:drain))
    :grout => session.give(:treat(:grout))
    :read_markers => session.give(:read_markers)
  }
}
