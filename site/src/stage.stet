// The map: one canvas for the ground, and one over it for everything that moves.
import browser
import ./clock
import ./coach
import ./dragging { zoom_for }
import ./game
import ./keys
import ./menu { StartButton }
import ./nights { season }
import ./paint/air
import ./paint/brushes { Pen, prepare }
import ./paint/ground
import ./paint/mounts
import ./paint/names
import ./paint/notices
import ./paint/routes
import ./paint/scene { Scene }
import ./paint/stalls
import ./screens
import ./tags { Tag }
import ./warnings

// A hidden tab gets no frames, so a longer gap than this counts as this.
const longest_frame_ms = 250.0

live is_coached = screens.current == :playing and screens.night.id == season[0].id

live caption: Text? = if keys.sweep is not none {
  "← → swing · ↑ ↓ widen · Enter flies it · Esc drops it"
} else if clock.is_paused {
  "Paused. You can still draw."
} else if @is_coached {
  coach.advice(game.evening, dragging.is_dragging)
} else {
  none
}

fn paint_ground(canvas: HTMLCanvasElement) {
  if prepare(canvas, 1920.0) is some(pen) { ground.paint(pen) }
}

fn animate(canvas: HTMLCanvasElement) {
  var last_frame = await Window.next_frame()
  var tags = List<Tag>()
  loop {
    now = await Window.next_frame()
    is_still = screens.current == :menu and Window.matches_media("(prefers-reduced-motion: reduce)")
    if not is_still {
      screens.pass_time(min(now - last_frame, longest_frame_ms) / 1000.0)
    }

    last_frame = now
    width = F64(canvas.client_width)
    pen = prepare(canvas, width * window.device_pixel_ratio) else return
    paint_sky(pen, edit tags, Scene {
      evening: game.evening,
      outlooks: game.outlooks,
      selected: game.selected,
      draft_route: game.draft?.route,
      warnings: warnings.shown,
      lead: clock.lead,
      zoom: zoom_for(width),
    })
  }
}

// `tags` is kept from frame to frame, so that names stay where they are.
fn paint_sky(pen: Pen, edit tags: List<Tag>, scene: Scene) {
  stalls.paint(pen, scene)
  air.paint_windsock(pen, scene)
  mounts.paint_shadows(pen, scene)
  air.paint_wakes(pen, scene)
  air.paint_wind(pen, scene)
  routes.paint(pen, scene)
  if @is_coached and game.draft is none and coach.example_route(scene.evening) is some(route) {
    routes.paint_example(pen, scene, route)
  }

  plates = routes.verdict_plates(pen, scene)
  tags = names.arrange(pen, scene, plates, tags)
  mounts.paint(pen, scene, tags)
  notices.paint(pen, scene)
  routes.paint_verdicts(pen, scene, plates)
}

pub view Stage() {
  var can_grab = false

  <div class="stage">
    <canvas aria-hidden="true" on.mount={paint_ground(element)}></canvas>
    <canvas
      id="sky"
      role="img"
      aria-label="The sky over the inn"
      class.playing={screens.current == :playing}
      class.can-grab={@can_grab}
      class.dragging={dragging.is_dragging}
      on.mount={await animate(element)}
      on.pointerdown={dragging.press(event)}
      on.pointermove={
        @can_grab = dragging.guest_under(event) is not none
        dragging.move(event)
      }
      on.pointerup={dragging.release(event)}
      on.contextmenu={if dragging.is_dragging { event.prevent_default() }}
      on.pointercancel={dragging.cancel(event)}
    ></canvas>
    if screens.current == :menu { <StartButton/> }
    if @caption is some(words) { <p class="caption">{words}</p> }
  </div>
}
