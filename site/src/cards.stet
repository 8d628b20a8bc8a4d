// A card for each mount in the sky, with the air that it feels beside its limits.
import ./dragging
import ./game
import ./guest { Guest }
import ./kinds { Kind, is_over_half }
import ./orders { Level, Order, Orders, Pace }
import ./paint/figures { Shape, color_of, figure_of }
import ./presses { is_first_click }
import ./side_view { SideView }
import ./ticks
import ./verdicts { cause_of, verdict_on }
import ./warnings

pub view Card(id: Int, guest: Guest) {
  live kind = guest.booking.kind
  live name = guest.booking.name
  live outlook = game.outlooks.first_where(outlook => outlook.id == id)
  live now = game.evening.sky.tick
  live is_selected = game.selected == id

  <li id="card-{id}" class="mount" class.selected={@is_selected} style.--kind={color_of(@kind)}>
    <button
      class="plain"
      aria-label="Select {@name}"
      aria-pressed={@is_selected}
      on.click={game.select(id)}
    >
      <Portrait kind={@kind}/>
      <strong>{@name}</strong>
    </button>
    <span class="strength" class.bad={guest.is_tiring(@now)}>
      "tires in {ticks.whole_seconds(guest.ticks_left(@now))} s"
    </span>
    if @outlook is some(outlook) {
      <p
        class="plan"
        class.good={outlook.ending == :lands}
        class.bad={outlook.ending is :aborts(_) | :diverts(_) or outlook.is_too_high()}
      >
        {verdict_on(outlook, game.evening).join(". ")}
      </p>
    } else if guest.aborts.last() is some(abort) {
      <p class="plan bad">"Aborted: {cause_of(abort, guest, game.evening.guests)}"</p>
    } else {
      <p class="plan">"Circling, and needs a path"</p>
    }
    <div class="gauges">
      <Gauge
        label="Wake"
        reading={guest.air.wake}
        limit={@kind.wake_limit}
        counts={guest.has_route()}
      />
      <Gauge
        label="Crosswind"
        reading={guest.air.crosswind}
        limit={@kind.crosswind_limit}
        counts={guest.flight.is_touching_down()}
      />
    </div>

    // Selecting a card can put any of these buttons under the pointer.
    if @is_selected {
      <OrderButtons orders={guest.flight.orders}/>
      if not warnings.shown.is_empty() { <p class="harm">{warnings.shown.join(". ")}</p> }
      <div class="last-row">
        if @outlook is some(outlook) { <SideView outlook={outlook}/> }
        <button class="link send-on" on.click={if is_first_click(event) { game.send_on(id) }}>
          "Send on to the next inn"
        </button>
      </div>
    }
  </li>
}

view OrderButtons(orders: Orders) {
  <div class="orders">
    <div role="group" aria-label="Level">
      for level in Level.all {
        <OrderButton orders={orders} order={:level(level)} label={level.label} sign={level.sign}/>
      }
    </div>
    <div role="group" aria-label="Pace">
      for pace in Pace.all {
        <OrderButton orders={orders} order={:pace(pace)} label={pace.label} sign={pace.sign}/>
      }
    </div>
  </div>
}

// A second finger makes no click while the first is drawing, so then its touch is enough.
view OrderButton(orders: Orders, order: Order, label: Str, sign: Str) {
  <button
    class="plain"
    aria-pressed={orders.has(order)}
    data-sign={sign}
    on.click={if is_first_click(event) { game.give(order) }}
    on.pointerdown={if dragging.is_dragging { game.give(order) }}
  >
    {label}
  </button>
}

// The bar is full at the limit. It's gray while the reading can cost neither a star nor an abort.
view Gauge(label: Str, reading: Int, limit: Int, counts: Bool) {
  <div class="gauge" class.near={is_over_half(reading, limit)} class.counts={counts}>
    <span>"{label} " <b>"{reading}"</b> " / {limit}"</span>
    <i style.width="{min(100 * reading / limit, 100)}%"></i>
  </div>
}

pub view Portrait(kind: Kind) {
  live figure = figure_of(kind)
  live half = @figure.reach

  <svg class="portrait" viewBox="{-@half} {-@half} {2 * @half} {2 * @half}" aria-hidden="true">
    for side in [1, -1] {
      <g transform="rotate(-90) scale(1 {side})">
        for i, shape in @figure.wing + @figure.body key i {
          <path d={shape.outline} fill={shape.color}/>
        }
      </g>
    }
  </svg>
}
