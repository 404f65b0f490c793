// The picture of the gorge.
import browser
import ../outing
import ../paint/ink { Pen }
import ../paint/scene { Scene }
import ../words
import ../workshop

fn paint(pen: Pen, time: F64) {
  Scene {
    gorge: workshop.gorge,
    design: workshop.design,
    steps: outing.steps,
    events: outing.events,
    wreck: outing.wreck,
  }.draw(pen, time)
}

pub view Valley() {
  <section id="valley" class="valley" aria-label="The gorge">
    <canvas
      class="scene"
      width="2000"
      height="800"
      role="img"
      aria-label="The bridge at {workshop.gorge.name}"
      on.mount={await ink.animate(element, (pen, time) => paint(pen, time))}
    ></canvas>
    <p class="story">
      <b>"{words.metres(workshop.gorge.span)} across. {words.party(workshop.gorge)}. "</b>
      {workshop.gorge.story}
    </p>
  </section>
}
