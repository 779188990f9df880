// A tunneling console, in which probes ahead and markers behind guide each advance.
import icons { Icon }
import widgets/dialog
import widgets/shortcuts
import widgets/toasts
import ./advice_view { AdvicePanel }
import ./creep_view { CreepPanel }
import ./ending_view { Debrief }
import ./ground { tunnel_length }
import ./help_view { FieldGuide }
import ./keys
import ./planner_view { Planner }
import ./records_view { Records }
import ./restart_view { RestartDialog }
import ./scenery { Patterns }
import ./section_view { CrossSection }
import ./session
import ./wording

view Page() {
  var listener = shortcuts.Listener()

  // A key that's held down gives its order only once.
  <main
    class="console"
    on.keydown={
      if not event.repeat and @listener.press(event, keys.commands) is some(pressed) {
        keys.run(pressed)
      }
    }
  >
    <Patterns/>
    <Masthead/>
    if session.is_save_unreadable {
      <p class="alert warning">"The saved drive couldn't be read, so this is a new one."</p>
    }
    // The key makes each reveal start with the whole of the true rock in view.
    <CrossSection key={session.ending is none}/>
    <div class="desk">
      if session.ending is some(ending) and session.revealed is some(mountain) {
        <Debrief ending={ending} mountain={mountain}/>
      } else if session.recommended is some(advice) {
        <AdvicePanel advice={advice}/>
        <Planner/>
      }
      <CreepPanel/>
    </div>
    <Records/>
    <dialog.ConfirmDialog/>
    <toasts.ToastList/>
  </main>
}

view Masthead() {
  var shows_guide = false
  var is_restarting = false

  <header>
    <hgroup>
      <h1>"Ahead of the Tunnel Face"</h1>
      <p>
        "Mountain {session.number}. Probe ahead, watch the walls behind, and get through under par."
      </p>
    </hgroup>
    <dl class="figures">
      <div><dt>"Face"</dt><dd>"{session.book.face} of {tunnel_length} m"</dd></div>
      <div><dt>"Site clock"</dt><dd>{wording.clock(session.book.hour)}</dd></div>
      <div><dt>"Time used"</dt><dd>"{session.book.hour} h"</dd></div>
      <div><dt>"Par"</dt><dd>"{session.par_hours} h"</dd></div>
    </dl>
    <div class="row">
      <button on.click={@shows_guide = true}><Icon name={icons.book_open}/>"Field guide"</button>
      <button on.click={@is_restarting = true}>
        <Icon name={icons.mountain_snow}/>"New drive"
      </button>
    </div>
  </header>
  if @shows_guide { <FieldGuide on.close={@shows_guide = false}/> }
  if @is_restarting { <RestartDialog on.close={@is_restarting = false}/> }
}
