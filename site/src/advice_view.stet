// The panel that says what the console would do next, and why.
import icons { Icon }
import ./advice { Advice }
import ./explanation
import ./session
import ./wording

const lines_of_news = 3

table Signal | label: Str {
  hold       | "Hold the face"
  look       | "Look first"
  treat      | "Treat first"
  clear      | "Clear to advance"
}

pub view AdvicePanel(advice: Advice) {
  live alarms = explanation.alarms(session.book)
  live signal: Signal = if advice.order is :advance(_) {
    :clear
  } else if session.is_on_hold {
    :hold
  } else if advice.order is :treat(_) {
    :treat
  } else {
    :look
  }

  <section class="panel advice" data-signal={@signal}>
    <header>
      <h2>"Advice"</h2>
      <span class="signal">{@signal.label}</span>
    </header>
    <div class="words" role="status">
      <h3>{wording.command(advice.order)}</h3>
      <p class="why">{explanation.explain(advice, session.book)}</p>
      for alarm in @alarms {
        <p class="alarm danger"><Icon name={icons.triangle_alert}/>{alarm}</p>
      }
    </div>
    <News/>
    <button class="primary" aria-label="Follow the advice" on.click={session.follow_advice()}>
      "Follow the advice"
      <span class="hours">"{advice.order.hours()} h"</span>
    </button>
  </section>
}

// The last few lines of the diary, with the newest first.
view News() {
  live latest = session.diary[max(session.diary.size - lines_of_news, 0)..].reversed()

  <ul class="news" aria-label="Latest from the face">
    for entry in @latest key entry.hour {
      <li>{entry.text}</li>
    }
  </ul>
}
