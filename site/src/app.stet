import browser
import ./paint/ink
import ./paint/scene
import ./rules/gorges

view Page() {
  gorge = gorges.all[0]

  <main class="game dark">
    <h1>"A Bridge Made of Grass"</h1>
    <canvas
      class="scene"
      width="2000"
      height="800"
      role="img"
      aria-label="The bridge at {gorge.name}"
      on.mount={
        await ink.animate(
          element,
          (pen, time) => scene.draw(pen, gorge, gorge.first_design(), time),
        )
      }
    ></canvas>
  </main>
}
