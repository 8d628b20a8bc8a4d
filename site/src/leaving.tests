import test_tabs { wait }
import ./keys { commands }
import ./player {
  color_at, east_of_meadow, first_lanterns, hold, leave_early, meadow, sketch, text_of, thistledown,
}

with test_tabs

test "Leave asks first, and the evening waits for the answer" {
  set_time_limit(120s)
  tab = first_lanterns()
  tab.click("Leave")
  expect tab.is_visible("Leave this evening?") and tab.is_focused("Keep playing")
  expect text_of(tab, "dialog button") == "Keep playing | Leave"
  wait(1m)
  tab.press("escape")
  expect not tab.is_visible("Leave this evening?")
  expect text_of(tab, ".strength") == "tires in 49 s" and color_at(tab, thistledown).a > 200
  wait(2s)
  expect text_of(tab, ".strength") == "tires in 47 s" and color_at(tab, thistledown).a < 200

  leave_early(tab)
  expect tab.is_visible("Play First Lanterns") and tab.stored_keys(:local).is_empty()
}

// The sky is left alone, paused, hurried with a mount on approach, held for a draft, or empty with
// guests still to come.
test "any unfinished evening is as it was after the question, whatever keys were pressed" {
  set_time_limit(120s)
  (steps, is_running): (List<Text>, Bool) = each(
    ([], true),
    (["p"], false),
    (["h", "n", "left", "enter"], true),
    (["n", "left"], false),
    (["n", "send on"], true),
  )
  tab = first_lanterns()
  for step in steps {
    if step == "send on" { tab.click("Send on to the next inn") } else { tab.press(step) }
  }

  before = tab.screen()
  for answer in ["escape", "enter"] {
    tab.click("Leave")
    expect tab.is_visible("Leave this evening?")
    for command in commands {
      if command.keys is not "escape" | "enter" { tab.press(command.keys) }
    }

    wait(2s)
    hold(tab, answer, if answer == "escape" { 1 } else { 0 })
    expect tab.screen() == before
  }

  wait(13s)
  expect (tab.screen() != before) == is_running
}

test "Leave in mid-drag gives no route, and the clock runs again afterward" {
  tab = first_lanterns()
  sketch(tab, [thistledown, east_of_meadow, meadow])
  tab.press_in("Leave", "enter")
  tab.pointer_up()
  tab.click("Keep playing")
  wait(2s)
  expect text_of(tab, ".plan") == "Circling, and needs a path"
  expect text_of(tab, ".strength") == "tires in 47 s"
}
