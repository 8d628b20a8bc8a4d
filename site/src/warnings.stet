// Whom the draft and the last order hurt, for the map and the selected card to show.
import ./game
import ./harm { Harm, harm_between }
import ./ticks
import ./verdicts { warning_of }

const order_warning_ticks = 3 * ticks.per_second

// A draft is judged against dropping it.
live draft_harm: Harm? = if game.selected is some(id) and game.draft is not none {
  harm_between(game.futures.if_dropped, game.futures.if_flown, id)
} else {
  none
}

// An order is judged against just before it. One that was given under a draft is judged with the
// draft for as long as that's there, and then without it.
fn harm_of(order: game.GivenOrder) -> Harm? {
  if game.evening.sky.tick >= order.tick + order_warning_ticks { return none }
  if game.draft is not none {
    harm_between(order.before.if_flown, order.after.if_flown, order.mover)
  } else {
    harm_between(order.before.if_dropped, order.after.if_dropped, order.mover)
  }
}

live order_harm: Harm? = if game.last_order is some(order) { harm_of(order) } else { none }

// The draft's warning, and then the last order's if that says something else.
pub live shown: List<Text> = [
  @draft_harm,
  if @order_harm != @draft_harm { @order_harm } else { none },
].filter_map(harm => warning_of(try harm, game.evening.guests))
