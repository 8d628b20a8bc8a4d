// The evening on the map, its forecast, and the player's moves in it. They're in one file so that
// nothing can change the evening and leave its forecast behind.
import ./demo
import ./evening { Evening }
import ./forecast { Outlook, forecast }
import ./harm { Prospects, prospects_in }
import ./orders { Order }
import ./route { Route, Sketch }
import ./sweep { Sweep }
import ./vector { Vector }

pub data Drag { pointer: Int, pressed_at: Vector, sketch: Sketch }
pub type Hand = pointer(Drag) | keys(Sweep)

// `if_dropped` is kept so that each move of the hand costs one forecast, and not two.
pub data Draft { hand: Hand, route: Route, if_dropped: Prospects }

// Who will land, and with how many stars, if the draft is flown and if it's dropped. With no draft,
// the two are the same.
pub data Futures { if_flown: Prospects, if_dropped: Prospects }

// An order to `mover`, with what was foreseen just before it and just after.
pub data GivenOrder { mover: Int, tick: Int, before: Futures, after: Futures }

pub var evening: Evening = demo.begin()

pub var selected: Int? = none

// A route for the selected guest that hasn't been given to it yet. Time stands still meanwhile.
pub var draft: Draft? = none

// The forecast that's shown, which takes any draft to be flown. It changes only when a route or an
// order does, since all else was foreseen.
pub var outlooks: List<Outlook> = forecast(@evening)

// This is forgotten at the player's next selection, path or call off.
pub var last_order: GivenOrder? = none

pub live futures = {
  if_flown = prospects_in(@outlooks, @evening.guests.size)
  Futures { if_flown, if_dropped: @draft?.if_dropped else if_flown }
}

// A selected guest is always a flying one, so a draft never holds a route that's been flown out.
tested claim if @selected is some(id) { @evening.guests[id].is_flying() }
tested claim if @draft is some(draft) { @selected is not none and not draft.route.is_spent() }

// Puts a new evening on the map, with nobody selected.
pub fn open(take fresh: Evening) {
  @evening = fresh
  select(none)
}

// Moves on by one tick. The demo makes its own moves.
pub fn step(is_demo: Bool) {
  @evening.step()
  if is_demo and demo.plan(edit @evening) { look_ahead() }
  now = @evening.sky.tick
  if @outlooks.any(outlook => outlook.ends_at <= now) {
    @outlooks.retain(outlook => outlook.ends_at > now)
  }

  if @selected is some(id) and not @evening.guests[id].is_flying() { @selected = none }
}

// Drops any draft, since that belonged to whoever was selected before.
pub fn select(id: Int?) {
  @selected = if id is some(wanted) and @evening.guests[wanted].is_flying() { wanted } else { none }
  start_afresh(none)
}

pub fn propose(hand: Hand) {
  id = @selected else return
  flight = @evening.guests[id].flight
  route = match hand {
    // Until the pointer has moved, the guest keeps the route that it has.
    :pointer(drag) => if drag.sketch.is_blank() { flight.route } else { drag.sketch.route() }
    :keys(sweep) => sweep.sketch_from(flight.place.position).route()
  }

  if edit @draft is some(draft) and draft.route == route {
    draft.hand = hand
    show_selected_card()
  } else {
    start_afresh(Draft { hand, route, if_dropped: @futures.if_dropped })
  }
}

pub fn fly_draft() {
  if @selected is some(id) and @draft is some(draft) { @evening.assign(id, draft.route) }
  start_afresh(none)
}

// The last order is still remembered, since it may have been given under this draft.
pub fn drop_draft() { set_draft(none) }

// Every new selection, path and call off comes through here.
fn start_afresh(take next: Draft?) {
  @last_order = none
  set_draft(next)
}

fn set_draft(take next: Draft?) {
  @draft = next
  look_ahead()
  show_selected_card()
}

// A new forecast can change the height of any card, so this follows each change to a draft. At
// other times the player is free to scroll away.
fn show_selected_card() {
  if @selected is some(id) { Window.scroll_into_view("card-{id}") }
}

task show_card_after_resize {
  run while @draft is not none

  loop {
    await Window.wait_for(["resize"])
    show_selected_card()
  }
}

// An order that the guest already has changes nothing, so a held key doesn't wipe its own warning.
pub fn give(order: Order) {
  id = @selected else return
  if @evening.guests[id].flight.orders.has(order) { return }
  before = @futures
  @evening.order(id, order)
  if edit @draft is some(draft) {
    draft.if_dropped = prospects_in(forecast(@evening), @evening.guests.size)
  }

  look_ahead()
  @last_order = GivenOrder { mover: id, tick: @evening.sky.tick, before, after: @futures }
  show_selected_card()
}

// Sends the selected guest back to circling.
pub fn call_off() {
  if @selected is some(id) { @evening.assign(id, Route.empty()) }
  start_afresh(none)
}

pub fn send_on(id: Int) {
  @evening.send_on(id)
  select(none)
}

fn look_ahead() {
  var future = @evening
  if @selected is some(id) and @draft is some(draft) { future.assign(id, draft.route) }
  @outlooks = forecast(future, in_focus: @selected)
}
