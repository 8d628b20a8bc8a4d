// The map: one canvas for the ground, and one over it for everything that moves.
import browser
import ./game
import ./paint/air
import ./paint/stalls
import ./paint/ground
import ./paint/mounts
import ./paint/brushes { Pen, prepare }
import ./paint/scene { Scene }

// A hidden tab gets no frames, so a longer gap than this counts as this.
const longest_frame_ms = 250.0

// On a map that's fewer screen pixels across than this, mounts and words are enlarged.
const roomy_width = 760.0

fn zoom_for(width: F64) -> F64 { (roomy_width / max(width, 1.0)).clamp(1.0, 2.1) }

fn paint_ground(canvas: HTMLCanvasElement) {
  if prepare(canvas, 1920.0) is some(pen) { ground.paint(pen) }
}

fn animate(canvas: HTMLCanvasElement) {
  var last_frame = await Window.next_frame()
  loop {
    now = await Window.next_frame()
    game.pass_time(min(now - last_frame, longest_frame_ms) / 1000.0)
    last_frame = now
    width = F64(canvas.client_width)
    pen = prepare(canvas, width * window.device_pixel_ratio) else return
    paint_sky(pen, Scene { evening: game.evening, lead: game.lead, zoom: zoom_for(width) })
  }
}

fn paint_sky(pen: Pen, scene: Scene) {
  stalls.paint(pen, scene)
  air.paint_windsock(pen, scene)
  mounts.paint_shadows(pen, scene)
  air.paint_wakes(pen, scene)
  air.paint_wind(pen, scene)
  mounts.paint(pen, scene)
}

pub view Stage() {
  <div class="stage">
    <canvas aria-hidden="true" on.mount={paint_ground(element)}></canvas>
    <canvas
      id="sky"
      role="img"
      aria-label="The sky over the inn"
      on.mount={await animate(element)}
    ></canvas>
  </div>
}
