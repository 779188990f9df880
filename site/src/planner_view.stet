// The panel in which the next round's length and support are chosen.
import icons { Icon }
import ./condition { find_worst }
import ./explanation
import ./face_view { FacePicture }
import ./ground { longest_round }
import ./order_button { OrderButton }
import ./outlook { Meter }
import ./session
import ./support { Plan, Support }
import ./treatment { Treatment }
import ./wording

// The load and the strength are drawn as bars, on a scale that ends here.
const full_bar = 60

pub view Planner() {
  <section class="panel planner">
    <header>
      <h2>"Ahead · the next round"</h2>
      <OrderButton order={:probe} class="small">
        <Icon name={icons.drill}/>"Drill a probe"
      </OrderButton>
    </header>
    if session.plan is some(plan) {
      <div class="treatments">
        <Offer kind={:drain}><Icon name={icons.droplet_off}/></Offer>
        <Offer kind={:grout}><Icon name={icons.syringe}/></Offer>
      </div>
      <Prospect plan={plan}/>
      if session.squeezed_section is some(section) {
        <p class="squeeze warning">{explanation.known_squeeze(section)}</p>
      }
      <Recommendation plan={plan}/>
      <div class="controls">
        <Choices plan={plan}/>
        <OrderButton order={:advance(plan)} class="advance">
          <Icon name={icons.pickaxe}/>
          {wording.command(:advance(plan))}
        </OrderButton>
      </div>
    } else {
      <p class="empty">"Daylight! There's no more rock to dig."</p>
    }
  </section>
}

// A treatment's button, with the meters that it would treat or the reason that there are none.
view Offer(kind: Treatment, children: view()) {
  <div class="offer">
    <OrderButton order={:treat(kind)} class="small" aria-describedby="offer-{kind.name}">
      children()
      {kind.label}
    </OrderButton>
    <p id="offer-{kind.name}">{explanation.offer(kind, session.book)}</p>
  </div>
}

// What the round is likely to meet, and how its support would measure up.
view Prospect(plan: Plan) {
  live face = session.book.face
  live meters = session.ahead[..plan.length]
  live worst = @meters[find_worst(@meters, plan.length)]
  live unprobed = max(plan.length - session.book.probed_ahead().size, 0)
  live load = @worst.load(plan.length)
  live loosened = @meters.filter(meter => meter.span() < plan.length)

  <div class="prospect">
    <FacePicture
      meter={Meter {
        ground: @worst.ground,
        evidence: if @unprobed > 0 { :inferred } else { :probed },
      }}
      support={plan.support}
    />
    <div class="figures-ahead">
      <p class="expected">
        <strong>"{wording.stretch(@face, @face + plan.length)}: "</strong>
        if @unprobed == 0 {
          "the worst that the probe found is {wording.ground_now(@worst)}."
        } else if session.book.probed_ahead().has(@worst.ground) {
          "the probe found {wording.ground_now(@worst)}, and the last {@unprobed} m is only inferred."
        } else {
          "{@worst.ground.noun()} is only inferred, since {@unprobed} m of the round is unprobed."
        }
      </p>
      <Bar
        label={if @unprobed > 0 { "Load?" } else { "Load" }}
        points={@load}
        data-rock={@worst.ground.rock}
      />
      <Bar label="Strength" points={plan.support.strength} data-support={plan.support}/>
      <p class="caution danger">
        if @load > plan.support.strength { "Too light for this load. " }
        if not @loosened.is_empty() {
          loosest = @loosened[find_worst(@loosened, plan.length)]
          <span class="warning">"Over {loosest.span()} m loosens {loosest.ground.rock.noun}."</span>
        }
      </p>
    </div>
  </div>
}

view Bar(label: Str, points: Int, ...div) {
  <div class="bar" ...>
    <span>{label}</span>
    <span class="track"><span class="fill" style.width="{points * 100 / full_bar}%"></span></span>
    <b>"{points}"</b>
  </div>
}

view Recommendation(plan: Plan) {
  <div class="recommendation">
    if session.recommended_round is some(round) {
      <p id="recommended-round">
        <Star/>
        "Recommended round: "
        <strong>"{wording.round(round)}, {round.hours()} h"</strong>
      </p>
    } else if session.recommended is some(advice) {
      <p class="muted">{explanation.no_round(advice, session.book)}</p>
    }
    <button
      class="small"
      disabled={session.recommended_round is none or session.recommended_round == plan}
      on.click={session.choose_recommended_round()}
    >
      "Use it"
    </button>
  </div>
}

view Star() {
  <span class="star"><Icon name={icons.star}/></span>
}

view Choices(plan: Plan) {
  <div class="segmented lengths" role="group" aria-label="Length of the round">
    for length in 1..=longest_round {
      <Choice
        is_recommended={session.recommended_round?.length == length}
        aria-pressed={length == plan.length}
        disabled={length > session.book.meters_left()}
        on.click={session.choose_length(length)}
      >
        "{length} m"
      </Choice>
    }
  </div>
  <div class="classes" role="group" aria-label="Initial support">
    for support in Support.all {
      <Choice
        is_recommended={session.recommended_round?.support == support}
        class="plain"
        aria-label="Class {support.numeral}, {support.label}"
        aria-pressed={support == plan.support}
        on.click={session.choose_support(support)}
      >
        <span class="numeral" data-support={support}>{support.numeral}</span>
        {support.label}
      </Choice>
    }
  </div>
}

// A length or a class. If it's recommended, it has a star, and a screen reader adds the line above.
view Choice(is_recommended: Bool, children: view(), ...button) {
  <button aria-describedby={if is_recommended { "recommended-round" } else { none }} ...>
    children()
    if is_recommended { <Star/> }
  </button>
}
