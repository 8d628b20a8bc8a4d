// An approach seen from the side, which shows whether it passes over a wake, under it or through.
import ./forecast { Outlook, height_between_layers }
import ./game
import ./kinds { is_over_half }

const width = 280.0
const ground = 52.0

// This leaves room for the top layer of wake, which is above any mount.
const scale = 0.32

fn x_of(outlook: Outlook, tick: Int) -> F64 {
  start = outlook.track[0].tick
  width * F64(tick - start) / F64(max(outlook.ends_at - start, 1))
}

fn y_of(height: F64) -> F64 { ground - height * scale }

fn line_of(outlook: Outlook) -> Text {
  outlook.track.map(sample => "{x_of(outlook, sample.tick)},{y_of(sample.place.height)}").join(" ")
}

pub view SideView(outlook: Outlook) {
  live now = game.evening.sky.tick
  live height_now = game.evening.guests[outlook.id].flight.place.height

  <svg
    class="side-view"
    viewBox="-5 0 {width + 10.0} 58"
    role="img"
    aria-label="The path from the side"
  >
    <Layers outlook={outlook}/>
    <path class="ground" d="M-5 {ground + 3.0} H{width + 5.0}"/>
    <polyline points={line_of(outlook)}/>
    <circle cx={x_of(outlook, @now)} cy={y_of(@height_now)} r="3.5"/>
    <text x="0" y="{ground - 2.0}">"from the side"</text>
  </svg>
}

view Layers(outlook: Outlook) {
  live limit = outlook.guest.booking.kind.wake_limit
  live columns = outlook.track.filter(sample => not sample.layers.is_empty())
  live cell_width = width / F64(max(@columns.size, 1))

  <g class="layers">
    for column in @columns key column.tick {
      for layer, wake in column.layers key layer {
        if wake > 0 {
          <rect
            class={
              if wake > @limit {
                "too-rough"
              } else if is_over_half(wake, @limit) {
                "bumpy"
              } else {
                "faint"
              }
            }
            x={x_of(outlook, column.tick) - @cell_width / 2.0}
            y={y_of((F64(layer) + 0.5) * height_between_layers)}
            width={@cell_width}
            height={height_between_layers * scale}
          />
        }
      }
    }
  </g>
}
