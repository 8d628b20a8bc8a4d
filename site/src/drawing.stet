// The ribbon drawing, which takes the map's place at the end of an evening.
import browser
import widgets/toasts
import ./game
import ./paint/brushes { prepare }
import ./paint/keepsake { Keepsake }
import ./screens

const unfurling_ms = 2500.0
const pixels_in_file = 1920.0

fn paint(canvas: HTMLCanvasElement, pixels: F64, unfurled: F64, picked: Int?) {
  pen = prepare(canvas, pixels) else return
  keepsake.paint(pen, Keepsake {
    title: screens.night.title,
    evening: game.evening,
    unfurled,
    picked,
  })
}

// Twice the screen's own pixels shrink smoothly, and leave room for the window to grow.
fn show(canvas: HTMLCanvasElement, unfurled: F64) {
  paint(
    canvas,
    F64(canvas.client_width) * max(window.device_pixel_ratio, 2.0),
    unfurled,
    screens.picked,
  )
}

// Paints each frame while the ribbons unfurl, and after that only when another guest is picked.
fn unfurl(canvas: HTMLCanvasElement) {
  var unfurled = if Window.matches_media("(prefers-reduced-motion: reduce)") { 1.0 } else { 0.0 }
  show(canvas, unfurled)
  began = await Window.next_frame()
  while unfurled < 1.0 {
    unfurled = min((await Window.next_frame() - began) / unfurling_ms, 1.0)
    show(canvas, unfurled)
  }

  loop {
    shown = screens.picked
    await until screens.picked != shown
    show(canvas, 1.0)
  }
}

// The file is painted afresh, so that it has every ribbon whatever the screen is showing.
pub action save() {
  skip if running

  name = "winged-horses-{screens.night.id}.png"
  canvas = document.create_element("canvas")
  paint(canvas, pixels_in_file, 1.0, none)
  if await canvas.blob("image/png") is some(picture) {
    Files.download(File([picture], name, type: "image/png"))
  } else {
    toasts.show("This browser couldn't make the picture.", kind: :error)
  }
}

pub view Drawing() {
  <div class="stage">
    <canvas
      id="ribbons"
      role="img"
      aria-label="A ribbon drawing of every flight this evening"
      on.mount={await unfurl(element)}
    ></canvas>
  </div>
}
