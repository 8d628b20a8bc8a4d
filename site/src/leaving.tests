import test_tabs { BrowserTab, css, wait }
import ./player { color_at, first_lanterns, text_of, thistledown }

with test_tabs

test "Leave asks first, and the evening waits for the answer" {
  set_time_limit(120s)
  tab = first_lanterns()
  tab.click("Leave")
  expect tab.is_visible("Leave this evening?") and tab.is_focused("Keep playing")
  expect text_of(tab, "dialog button") == "Keep playing | Leave"
  wait(1m)
  tab.press("escape")
  expect not tab.is_visible("Leave this evening?")
  expect text_of(tab, ".strength") == "tires in 49 s" and color_at(tab, thistledown).a > 200
  wait(2s)
  expect text_of(tab, ".strength") == "tires in 47 s" and color_at(tab, thistledown).a < 200

  tab.click("Leave")
  tab.click(css("dialog button", text: "Leave"))
  expect tab.is_visible("Play First Lanterns") and tab.stored_keys(:local).is_empty()
}
