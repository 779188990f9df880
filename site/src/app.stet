// A tunneling console, in which probes ahead and markers behind guide each advance.
import ./scenery { Patterns }
import ./section_view { CrossSection }
import ./session

view Page() {
  <main class="console">
    <Patterns/>
    <header><h1>"Ahead of the Tunnel Face"</h1></header>
    <CrossSection/>
    <button on.click={session.give(:probe)}>"Drill a probe"</button>
  </main>
}
