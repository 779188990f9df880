import ./drive { Order }
import ./session
import ./wording

// A button that gives an order, and says how long it will take.
pub view OrderButton(order: Order, children: view(), ...button) {
  <button
    aria-label={wording.command(order)}
    disabled={not session.can_give(order)}
    on.click={session.give(order)}
    ...
  >
    children()
    <span class="hours">"{order.hours()} h"</span>
  </button>
}
