// The picture of the gorge.
import browser
import ../outing
import ../paint/ink { Pen }
import ../paint/scene { Scene }
import ../paint/stage
import ../words
import ../workshop

fn paint(pen: Pen, time: F64) {
  Scene {
    gorge: workshop.gorge,
    design: workshop.design,
    spare_bundles: workshop.to_spare,
    steps: outing.steps,
    events: outing.events,
    wreck: outing.wreck,
  }.draw(pen, time)
}

pub view Valley() {
  <section id="valley" class="valley" aria-label="The gorge">
    <canvas
      class="scene"
      width="1000"
      height="400"
      role="img"
      aria-label="The bridge at {workshop.gorge.name}"
      on.mount={
        await ink.animate(element, (stage.width, stage.height), (pen, time) => paint(pen, time))
      }
    ></canvas>
    <p class="spare">{words.spare(workshop.to_spare)}</p>
    if workshop.is_in_upkeep { <p class="year">"Year {workshop.wear.year}"</p> }
    <p class="story">
      <b>"{words.metres(workshop.gorge.span)} across. {words.party(workshop.gorge)}. "</b>
      {workshop.gorge.story}
      if not workshop.is_in_upkeep and workshop.gorge.first_year_story is some(rest) { " {rest}" }
    </p>
  </section>
}
