import browser
import ./picture/materials
import ./picture/scenery
import ./picture/sky
import ./rules/samples

fn draw(canvas: HTMLCanvasElement) {
  pen = canvas.get_context("2d") else return
  sky.draw(pen, 0.0, 0.0)
  scenery.draw(pen)
  materials.draw(pen, samples.wedge(6, 2), none)
}

view Page() {
  <main class="dark">
    <canvas
      width="1280"
      height="720"
      role="img"
      aria-label="A cutaway of the house"
      on.mount={draw(element)}
    ></canvas>
  </main>
}
