// The button that sends the party over, and what came of it.
import icons { Icon }
import ../advice
import ../outing
import ../rules/crossing { Crossing }
import ../saves
import ../tending
import ../words
import ../workshop
import ./magnifier { Magnifier }
import ./once_button { OnceButton }
import ./tassels { Tassels }

pub view Verdict() {
  var magnified: Crossing? = none
  live shortfall = -workshop.to_spare

  <section class="panel verdict" aria-label="Crossing" tabindex="-1">
    <div role="status">
      if outing.crossing is some(crossing) {
        <h2>
          {words.headline(crossing)}
          if crossing.outcome == :crossed and not workshop.is_in_upkeep {
            <Tassels count={crossing.gorge.tassels(crossing.score())}/>
          }
        </h2>
        <p>{words.report(crossing)}</p>
        if advice.after(crossing) is some(tip) { <p class="advice">{tip}</p> }
        if tending.is_finished {
          <p class="advice">
            {words.total(tending.spent.sum(), saves.lowest_total(workshop.gorge))}
          </p>
        }
      } else if @shortfall > 0 {
        <p class="over">"The village is {@shortfall.with_noun("bundle", "bundles")} short."</p>
      }
    </div>
    if outing.crossing is none { <Forecast/> }
    if not outing.is_walking and not outing.events.is_empty() {
      <button class="magnify" on.click={@magnified = outing.crossing}>
        <Icon name={icons.zoom_in}/>"Magnify the break"
      </button>
    }
    if outing.outcome == :crossed { <Onward/> }

    // This is one button throughout, so that it keeps the focus.
    <OnceButton class="primary" disabled={@shortfall > 0} on.press={go_on()}>
      if outing.crossing is none {
        "Send them across"
      } else if outing.is_walking {
        "Skip to the end"
      } else {
        "Back to the rope"
      }
    </OnceButton>
  </section>
  if @magnified is some(crossing) {
    <Magnifier crossing={crossing} on.close={@magnified = none}/>
  }
}

fn go_on() {
  if outing.crossing is none {
    outing.send()
    Window.scroll_into_view("valley")
  } else if outing.is_walking {
    outing.skip()
  } else {
    workshop.back_to_the_rope()
  }
}

// Where a bridge that held can lead.
view Onward() {
  if not workshop.is_in_upkeep {
    <div class="onward">
      <button on.click={tending.begin()}>"Keep it standing"</button>
      if workshop.gorge.next() is some(next) {
        <button on.click={workshop.visit(next)}>"On to {next.name}"</button>
      }
    </div>
  } else if not tending.is_finished {
    <button class="next-year" on.click={tending.next_year()}>"Next year"</button>
  }
}

view Forecast() {
  <div class="goal">
    <h2>"Will it hold?"</h2>
    <p>
      if workshop.is_in_upkeep {
        "Renew what won't last the year. "
      } else {
        "Get everyone over on as few bundles as you can. "
      }
      "At each cable's tightest spot:"
    </p>
  </div>
  <ul class="forecast" aria-label="Forecast">
    for ahead in workshop.forecasts key ahead.role {
      margin = ahead.tightest()
      <li class.over={margin.is_short()}>{words.margin(ahead.role, margin)}</li>
    }
    if workshop.gorge.balker(workshop.design.sag) is some(balker) {
      <li class="over">{words.too_steep(balker)}</li>
    }
  </ul>
}
