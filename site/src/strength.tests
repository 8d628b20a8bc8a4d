// How long a mount can stay aloft.
import ./evening { Evening }
import ./helpers { booking, bring_in, calm, lone, run_to }
import ./kinds { Kind }
import ./moves { Move, make_move }
import ./orders { Pace }
import ./reviews { complaints_of }

test "a goose that's left to circle is diverted after 45 seconds" {
  var evening = Evening([booking(:goose, 1, 0.0)], calm, 1)
  run_to(edit evening, 45)
  expect not evening.is_over()
  run_to(edit evening, 46)
  expect evening.guests[0].status == :diverted(:tired) and evening.is_over()
}

// Each order is a second and a pace.
test "Swift tires a horse twice as fast while it lasts, and Slow saves nothing" {
  (changes, tires_at): (List<(Int, Pace)>, Int) = each(
    ([(10, :swift)], 30),
    ([(10, :swift), (20, :steady)], 40),
    ([(10, :swift), (10, :steady)], 50),
    ([(10, :slow)], 50),
  )
  var evening = lone(:horse, 10)
  expect evening.guests[0].ticks_left(200) == 800
  for (second, pace) in changes {
    run_to(edit evening, second)
    evening.order(0, :pace(pace))
  }

  expect evening.sky.tick + evening.guests[0].ticks_left(evening.sky.tick) == tires_at * 20
  run_to(edit evening, 60)
  expect evening.guests[0].status == :diverted(:tired)
  expect evening.guests[0].settled_at == tires_at * 20
}

test "a Swift horse that lands within half its time keeps that star, however little strength it has left" {
  var evening = lone(:horse, 1)
  evening.order(0, :pace(:swift))
  run_to(edit evening, 17)
  bring_in(edit evening, 0)
  run_to(edit evening, 25)
  horse = evening.guests[0]
  expect horse.is_housed() and complaints_of(horse).is_empty()
  expect horse.strength_share(horse.settled_at) < 0.2
}

test "a mount tires just when a plain count of its strength runs out, whatever it's told" (
  kind: Kind,
  moves: List<(Move, u8)>,
) {
  var evening = Evening([booking(kind, 1, 90.0)], calm, 1)
  run_to(edit evening, 1)
  var strength = kind.stamina * 20, is_swift = false
  for (move, ticks_after) in moves + List.filled(5, (Move.tap, u8(255))) {
    if evening.is_over() { break }
    make_move(edit evening, 0, move)
    if move is :order(:pace(pace)) { is_swift = pace == :swift }
    for _ in 0..ticks_after {
      evening.step()
      strength -= if is_swift { 2 } else { 1 }
      if evening.guests[0].is_housed() { return }
      expect evening.guests[0].is_flying() == (strength > 0)
    }
  }

  expect evening.guests[0].status == :diverted(:tired)
}
