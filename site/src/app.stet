import browser
import ./paint/ground
import ./paint/pen

fn paint_ground(canvas: HTMLCanvasElement) {
  if pen.prepare(canvas, 1920.0) is some(ready) { ground.paint(ready) }
}

view Page() {
  <main class="inn dark">
    <div class="stage">
      <canvas role="img" aria-label="The hilltop" on.mount={paint_ground(element)}></canvas>
    </div>
    <aside>
      <h1>"Landing the Winged Horses"</h1>
    </aside>
  </main>
}
