// The magnified replay, which follows a crossing's breaks from strand to strand.
import browser
import widgets/dialog
import ../paint/cut
import ../paint/fibers { Closeup }
import ../paint/ink { Pen, ease }
import ../rules/collapse
import ../rules/crossing { Crossing }
import ../rules/replay
import ../words
import ./range { Range }

pub view Magnifier(crossing: Crossing, on.close) {
  var index = 0
  var is_playing = true

  // As this goes from 0 to 1, the view moves to the break, the break opens and the load moves.
  var phase = 0.0

  live last = crossing.events.size - 1
  live origin = collapse.origin(crossing)
  live frame = replay.frame(crossing, @index)
  live flow = ease((@phase - 0.35) / 0.35)
  live has_moved = @flow == 1.0
  live cable = if @has_moved { @frame.after } else { @frame.before }

  task play { await ink.each_frame(seconds => advance(seconds)) }

  // On a page too small for the buttons to show, giving Pause the focus scrolls down to them.
  task open_at_top {
    await next_draw()
    Window.scroll("magnifier", 0, 0)
  }

  task repaint {
    restart on @index, @phase

    await next_draw()
    ink.paint(
      document.element("canvas#fibers"),
      (fibers.width, fibers.height),
      pen => paint_fibers(pen),
    )
    ink.paint(
      document.element("canvas#cut"),
      (cut.size, cut.size),
      pen => cut.draw(pen, @frame, @cable, @flow),
    )
  }

  // The first breaks are the ones to learn from, so the rest go by faster.
  fn advance(seconds: F64) {
    @phase = min(@phase + seconds / max(3.0 - 0.5 * F64(@index), 1.0), 1.0)
    if @phase < 1.0 or not @is_playing { return }
    if @index == @last { @is_playing = false } else { show(@index + 1) }
  }

  fn show(next: Int) {
    @index = next
    @phase = 0.0
  }

  fn step_to(next: Int) {
    @is_playing = false
    show(next)
  }

  fn toggle() {
    @is_playing = not @is_playing
    if @is_playing and @index == @last { show(0) }
  }

  fn paint_fibers(pen: Pen) {
    previous = crossing.events[max(@index - 1, 0)].broken.spot.mark
    middle = ink.mix(F64(previous), F64(@frame.mark()), ease(@phase / 0.25)) + 0.5
    Closeup { middle, opening: ease((@phase - 0.25) / 0.4) }.draw(pen, @frame, @cable)
  }

  <dialog.Dialog
    id="magnifier"
    class="magnifier"
    aria-label="Magnified replay"
    on.close={on.close()}
  >
    <header>
      <h2>"Break {@index + 1} of {@last + 1}, in the {@frame.event.role.name} cable"</h2>
      <button class="ghost" on.click={on.close()}>"Close"</button>
    </header>
    <div class="exhibit" tabindex="0" role="group" aria-label="The break">
      <div class="lenses">
        <figure>
          <canvas
            id="fibers"
            width="600"
            height="400"
            role="img"
            aria-label="The strands, teased apart"
          ></canvas>
          <figcaption>"Along the cable. A gray strand has gone slack."</figcaption>
        </figure>
        <figure>
          <canvas
            id="cut"
            width="400"
            height="400"
            role="img"
            aria-label="The cable, end-on"
          ></canvas>
          <figcaption>"End-on at the break. A strand gives above 100%."</figcaption>
        </figure>
      </div>
      <p class="caption">
        if @origin == @index { <strong>"This break began the collapse. "</strong> }
        "{words.cause(@frame.event.broken)} "
        <span>{words.effect(@frame)}</span>
      </p>
    </div>
    <div class="transport">
      <button disabled={@index == 0} on.click={step_to(@index - 1)}>"Previous"</button>
      <button class="primary" autofocus on.click={toggle()}>
        if @is_playing { "Pause" } else { "Play" }
      </button>
      <button disabled={@index == @last} on.click={step_to(@index + 1)}>"Next"</button>
      <Range
        aria-label="Break"
        min="1"
        max={@last + 1}
        amount={@index + 1}
        on.slide={step_to(value - 1)}
      />
    </div>
  </dialog.Dialog>
}
