// The chosen cable, opened out.
import browser
import ../input/keys
import ../outing
import ../paint/bench { Bench }
import ../paint/ink
import ../paint/layout
import ../workshop
import ./bench_tools { BenchTools }
import ./handles { Handles }

pub view Workbench() {
  live shown = match outing.crossing {
    some(crossing) => Bench.loaded(crossing, workshop.role)
    none => Bench(workshop.forecast)
  }

  task repaint {
    restart on @shown

    await next_draw()
    canvas = document.element("canvas#bench")
    loop {
      ink.paint(canvas, (layout.width, layout.height), pen => @shown.draw(pen))
      await Window.wait_for(["resize"])
    }
  }

  <section class="workbench" aria-label="Workbench" on.keydown={keys.hear_on_bench(event)}>
    <header><h2>"The {workshop.role.name} cable, opened out"</h2><BenchTools/></header>
    <div class="scroller" tabindex="0" role="group" aria-label="The cords and their chart">
      <div class="bench">
        <canvas
          id="bench"
          width="1000"
          height="280"
          role="img"
          aria-label="The cords, over a chart of their strength"
        ></canvas>
        <Handles/>
      </div>
    </div>
    <ul class="legend">
      <li class="swipe">"Swipe sideways for the rest of the cable →"</li>
      <li class="bears">"Bears before a strand gives"</li>
      <li class="pull">"Pull"</li>
      <li class="over">"Overloaded"</li>
      <li class="thin">"Thin grass"</li>
      <li class="wet">"In the spray"</li>
      if @shown.is_loaded {
        <li class="heat">"Strand: easy to near its limit"</li>
        <li class="past-limit">"Past its limit"</li>
      } else if workshop.is_in_upkeep {
        <li class="weathered">"Weathered"</li>
      }
      if @shown.is_loaded or not @shown.gaps.is_empty() { <li class="slack">"Slack"</li> }
    </ul>
  </section>
}
