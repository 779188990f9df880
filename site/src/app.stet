// A tunneling console, in which probes ahead and markers behind guide each advance.
import widgets/dialog
import ./advice_view { AdvicePanel }
import ./creep_view { CreepPanel }
import ./ground { tunnel_length }
import ./planner_view { Planner }
import ./records_view { Records }
import ./scenery { Patterns }
import ./section_view { CrossSection }
import ./session
import ./wording

view Page() {
  <main class="console">
    <Patterns/>
    <Masthead/>
    <CrossSection/>
    <div class="desk">
      if session.recommended is some(advice) { <AdvicePanel advice={advice}/> }
      <Planner/>
      <CreepPanel/>
    </div>
    <Records/>
    <dialog.ConfirmDialog/>
  </main>
}

view Masthead() {
  <header>
    <h1>"Ahead of the Tunnel Face"</h1>
    <dl class="figures">
      <div><dt>"Face"</dt><dd>"{session.book.face} of {tunnel_length} m"</dd></div>
      <div><dt>"Site clock"</dt><dd>{wording.clock(session.book.hour)}</dd></div>
      <div><dt>"Time used"</dt><dd>"{session.book.hour} h"</dd></div>
    </dl>
  </header>
}
