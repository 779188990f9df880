// How the drive ended, and what the mountain had been hiding.
import ./creep
import ./ground { Ground, bands_of }
import ./history { Ending }
import ./logbook { section_name }
import ./mountain { Mountain, MountainNumber, mountain_count }
import ./outlook { Evidence, Meter }
import ./rock_patch { RockPatch }
import ./session
import ./wording { stretch }

const strip_scale = 6

pub view Debrief(ending: Ending, mountain: Mountain) {
  <section class="panel debrief">
    <header><h2>"End of the drive"</h2></header>
    <Verdict ending={ending}/>
    <div class="row">
      <Tally/>
      <NextDrive number={mountain.number}/>
    </div>
    <div class="strips">
      <Strip label="Forecast" line={mountain.forecast} evidence={:inferred}/>
      <Strip label="Truth" line={mountain.truth} evidence={:revealed}/>
    </div>
    <p class="secrets">
      "The forecast missed the fault at {stretch(mountain.missed_fault.from, mountain.missed_fault.to)}. "
      "The schist at {stretch(mountain.squeezing.from, mountain.squeezing.to)} squeezes, which no probe can show."
    </p>
  </section>
}

view NextDrive(number: MountainNumber) {
  var is_ready = false
  live next = number % mountain_count + 1

  // These buttons may appear under the pointer, where one click too many would throw the ending
  // away.
  task get_ready {
    await sleep(1500ms)
    @is_ready = true
  }

  <div class="row end">
    <button class="primary" disabled={not @is_ready} on.click={session.start(@next)}>
      "On to mountain {@next}"
    </button>
    <button disabled={not @is_ready} on.click={session.start(number)}>"Try this one again"</button>
  </div>
}

view Verdict(ending: Ending) {
  <div class="verdict" tabindex="-1" autofocus>
    match ending {
      :handed_over => {
        <h3 class="success">"Breakthrough, and every section is settling"</h3>
        <p>
          "It took {session.book.hour} h, {wording.against_par(session.book.hour - session.par_hours)}."
          if session.holds_ignored > 0 { " The time doesn't count, since you dug against a hold." }
        </p>
      }
      :caved_in(section) => {
        <h3 class="danger">"{section_name(section)} caved in"</h3>
        <p>
          "Its walls closed by {creep.collapse_millimeters.to_fixed(0)} mm. Everyone got out, but the drive is over."
        </p>
      }
      :given_up => {
        <h3>"You stopped at {session.book.face} m"</h3>
        <p>"Here is what lay ahead."</p>
      }
    }
  </div>
}

view Tally() {
  <dl class="figures">
    <div><dt>"Rounds"</dt><dd>"{session.book.sections.size}"</dd></div>
    <div><dt>"Probes"</dt><dd>"{session.book.holes.size}"</dd></div>
    <div><dt>"Reinforcements"</dt><dd>"{session.book.reinforcements.size}"</dd></div>
    <div><dt>"Treatments"</dt><dd>"{session.book.treatments.size}"</dd></div>
    <div>
      <dt>"Holds ignored"</dt><dd>"{session.holds_ignored}"</dd>
    </div>
  </dl>
}

// The ground along the whole tunnel, from one portal to the other.
view Strip(label: Str, line: [Ground], evidence: Evidence) {
  <span>{label}</span>
  <svg viewBox="0 0 {line.size * strip_scale} 24" role="img" aria-label={label}>
    for band in bands_of(line) key band.from {
      <RockPatch
        meter={Meter { ground: band.ground, evidence }}
        x={band.from * strip_scale}
        y={0}
        width={band.thickness() * strip_scale}
        height={24}
      />
    }
  </svg>
}
