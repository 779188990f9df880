// The field guide, which explains the job.
import widgets/dialog
import widgets/shortcuts
import ./condition { grout_extra_span, grout_relief }
import ./creep { collapse_millimeters }
import ./drive { probe_reach }
import ./ground {
  Rock, full_squeeze, load_per_extra_meter, longest_round, tunnel_length, water_load,
}
import ./keys
import ./marker { reading_interval }
import ./support { Support }
import ./treatment { Treatment }

pub view FieldGuide(on.close) {
  <dialog.Dialog aria-label="Field guide" class="guide" on.close={on.close()}>
    <div class="stack">
      <header class="row">
        <h2>"Field guide"</h2>
        <button class="end" on.click={on.close()}>"Back to the face"</button>
      </header>
      <p>
        "You're the site geologist on a {tunnel_length} m Alpine tunnel. It's dug in rounds, and you choose each one's length and support. Par is the time that it takes to follow all of the advice."
      </p>
      <p>
        <strong>"Look ahead. "</strong>
        "The forecast was made from the surface, so it misplaces bands and misses things. Hatched rock is only inferred. A probe shows the next {probe_reach} m."
      </p>
      <p>
        <strong>"Match strength to load. "</strong>
        "Water adds {water_load} to a rock's load, and each meter past its longest round adds {load_per_extra_meter}."
      </p>
      <Numbers/>
      <p>
        <strong>"Treat what you've probed. "</strong>
        "A drain takes {Treatment.drain.hours} h, and takes the water's load off the next {Treatment.drain.reach} m. Grout takes {Treatment.grout.hours} h. In the next {Treatment.grout.reach} m, it lowers the load by {grout_relief} and adds {grout_extra_span} m to the longest round, up to {longest_round} m. It skips wet meters until they're drained, and doesn't stop a squeeze. Both last, and you may order them during a hold."
      </p>
      <p>
        <strong>"Start from the recommended round. "</strong>
        "It's the one that the advice would choose for the probed ground as it stands, even if the advice has another job to do first. A star marks its length and its class. “Use it” sets the planner to that round, and takes no time. There's none during a hold, while the advice is about a wall in doubt, or if the probe doesn't reach far enough."
      </p>
      <p>
        <strong>"Watch behind. "</strong>
        "Walls that are held slow down. Some dry schist squeezes, which slowly adds {full_squeeze} to its load, and only the markers will tell you. Reinforce a section that speeds up, since it caves in at {collapse_millimeters.to_fixed(0)} mm. The face is on hold while one is accelerating, or hasn't been read for over {reading_interval} hours."
      </p>
      <shortcuts.Sheet commands={keys.commands}/>
      <p class="muted">"The numbers are made up for play. Don't dig a real tunnel with them."</p>
    </div>
  </dialog.Dialog>
}

view Numbers() {
  <ul class="numbers">
    for rock in Rock.all {
      <li data-rock={rock}><b>{rock.label}</b>"Load {rock.load}, up to {rock.span} m"</li>
    }
    for support in Support.all {
      <li data-support={support}>
        <b>"{support.numeral}. {support.label}"</b>"Strength {support.strength}"
      </li>
    }
  </ul>
}
