// The evening on the map, its forecast, and the player's moves in it. They're in one file so that
// nothing can change the evening and leave its forecast behind.
import ./demo
import ./evening { Evening }
import ./forecast { Outlook, forecast }
import ./harm { Harm, Prospects, harm_between, prospects_in }
import ./orders { Order }
import ./route { Route, Sketch }
import ./sweep { Sweep }
import ./ticks
import ./vector { Vector }
import ./verdicts { warning_of }

pub data Drag { pointer: Int, pressed_at: Vector, sketch: Sketch }
pub type Hand = pointer(Drag) | keys(Sweep)
pub data Draft { hand: Hand, route: Route, if_dropped: Prospects }

// Whom an order hurt. It outlasts any draft that it was given under, so it's judged both ways.
data OrderWarning { with_draft: Harm?, without_draft: Harm?, ends_at: Int }

pub var evening: Evening = demo.begin()

pub var selected: Int? = none

// A route for the selected guest that hasn't been given to it yet. Time stands still meanwhile.
pub var draft: Draft? = none

// These change only when a route or an order does, since all else was foreseen.
pub var outlooks: List<Outlook> = forecast(@evening)

var order_warning: OrderWarning? = none

live prospects = prospects_in(@outlooks, @evening.guests.size)
live given_prospects = @draft?.if_dropped else @prospects

live draft_harm: Harm? = if @selected is some(id) and @draft is some(draft) {
  harm_between(draft.if_dropped, @prospects, id)
} else {
  none
}

live order_harm: Harm? = if @draft is none {
  @order_warning?.without_draft
} else {
  @order_warning?.with_draft
}

// The draft's warning, and then the last order's if that says something else.
pub live warnings: List<Text> = [
  @draft_harm,
  if @order_harm != @draft_harm { @order_harm } else { none },
].filter_map(harm => warning_of(try harm, @evening.guests))

// A selected guest is always a flying one, so a draft never holds a route that's been flown out.
tested claim if @selected is some(id) { @evening.guests[id].is_flying() }
tested claim if @draft is some(draft) { @selected is not none and not draft.route.is_spent() }

const order_warning_ticks = 3 * ticks.per_second

// Puts a new evening on the map, with nobody selected.
pub fn open(take fresh: Evening) {
  @evening = fresh
  select(none)
}

// Moves on by one tick. The demo makes its own moves.
pub fn step(is_demo: Bool) {
  @evening.step()
  if is_demo and demo.plan(edit @evening) { look_ahead() }
  now = @evening.sky.tick
  if @outlooks.any(outlook => outlook.ends_at <= now) {
    @outlooks.retain(outlook => outlook.ends_at > now)
  }

  if @order_warning?.ends_at == now { @order_warning = none }
  if @selected is some(id) and not @evening.guests[id].is_flying() { @selected = none }
}

// Drops any draft, since that belonged to whoever was selected before.
pub fn select(id: Int?) {
  @selected = if id is some(wanted) and @evening.guests[wanted].is_flying() { wanted } else { none }
  @order_warning = none
  drop_draft()
}

pub fn propose(hand: Hand) {
  id = @selected else return
  flight = @evening.guests[id].flight
  route = match hand {
    // Until the pointer has moved, the guest keeps the route that it has.
    :pointer(drag) => if drag.sketch.is_blank() { flight.route } else { drag.sketch.route() }
    :keys(sweep) => sweep.sketch_from(flight.place.position).route()
  }

  is_new_route = @draft?.route != route
  @draft = Draft { hand, route, if_dropped: @given_prospects }
  if is_new_route {
    @order_warning = none
    look_ahead()
  }

  show_selected_card()
}

pub fn fly_draft() {
  if @selected is some(id) and @draft is some(draft) { @evening.assign(id, draft.route) }
  @order_warning = none
  drop_draft()
}

pub fn drop_draft() {
  @draft = none
  look_ahead()
  show_selected_card()
}

// A new forecast can change the height of any card, so this follows each change to a draft. At
// other times the player is free to scroll away.
fn show_selected_card() {
  if @selected is some(id) { Window.scroll_into_view("card-{id}") }
}

task show_card_after_resize {
  run while @draft is not none

  loop {
    await Window.wait_for(["resize"])
    show_selected_card()
  }
}

// An order that the guest already has changes nothing, so a held key doesn't wipe its own warning.
pub fn give(order: Order) {
  id = @selected else return
  if @evening.guests[id].flight.orders.has(order) { return }
  (were_shown, were_given) = (@prospects, @given_prospects)
  @evening.order(id, order)
  if edit @draft is some(draft) {
    draft.if_dropped = prospects_in(forecast(@evening), @evening.guests.size)
  }

  look_ahead()
  @order_warning = OrderWarning {
    with_draft: harm_between(were_shown, @prospects, id),
    without_draft: harm_between(were_given, @given_prospects, id),
    ends_at: @evening.sky.tick + order_warning_ticks,
  }

  show_selected_card()
}

// Sends the selected guest back to circling.
pub fn call_off() {
  if @selected is some(id) { @evening.assign(id, Route.empty()) }
  @order_warning = none
  drop_draft()
}

pub fn send_on(id: Int) {
  @evening.send_on(id)
  select(none)
}

fn look_ahead() {
  var future = @evening
  if @selected is some(id) and @draft is some(draft) { future.assign(id, draft.route) }
  @outlooks = forecast(future, in_focus: @selected)
}
