import test_tabs { BrowserTab, wait }
import ./player { play, text_of }

with test_tabs

fn wind(tab: BrowserTab) -> Text { text_of(tab, "#wind") }

// The gale gusts to 19 knots after 5.75 seconds, and drops to 11 after 17.25.
test "the wind changes as time passes, which Pause stops and Hurry triples" {
  tab = play("The Turning Gale")
  expect wind(tab) == "15 kn from the south"
  wait(6s)
  expect wind(tab) == "19 kn from the south-west"
  tab.click("Pause")
  wait(5s)
  expect wind(tab) == "19 kn from the south-west"
  tab.click("Resume")
  tab.click("Hurry")
  wait(4s)
  expect wind(tab) == "11 kn from the south-west"
}
