import test_tabs { css, wait }
import ./player { first_lanterns, text_of }

with test_tabs

test "the help gives each kind's figures, and stops the clock" {
  tab = first_lanterns()
  tab.click("How to play")
  expect tab.texts(css(".kinds li:first-child span"))
    == ["Bears 4 kn across", "Bears a wake of 15", "Leaves 10, for 4 s", "Tires in 45 s"]
  expect tab.texts(css(".kinds li:nth-child(2) span"))
    == ["Bears 7 kn across", "Bears a wake of 35", "Leaves 45, for 12 s", "Tires in 50 s"]
  expect tab.texts(css(".kinds li:last-child span"))
    == ["Bears 12 kn across", "Bears a wake of 70", "Leaves 100, for 22 s", "Tires in 60 s"]
  wait(3s)
  tab.click("Close")
  wait(1s)
  expect text_of(tab, ".strength") == "tires in 48 s"
}

test "the note under the cards and the help both give the rules of paths and wakes" {
  tab = first_lanterns()
  note = text_of(tab, ".footnote")
  expect note.contains("Wake counts on any drawn path")
  tab.click("How to play")
  help = text_of(tab, ".help p")
  expect help.contains("They count on any path that you draw")
  for words in [note, help] {
    expect words.contains("at least twice as long as the mount is high")
    expect words.lower_ascii().contains("only an approach can abort")
  }
}

test "the help gives the rules of orders and warnings, and their keys" {
  tab = first_lanterns()
  tab.click("How to play")
  help = text_of(tab, ".help p")
  for words in [
    "Low ▼ is a height of 60, Middle is 100, and High ▲ is 140",
    "A mount climbs 24 a second and sinks 12, until it starts to glide",
    "Horses and dragons do that with 300 to go",
    "A goose waits until 210 to go, or until what's left is twice its height, if that comes first",
    "Slow « is three quarters of Steady, and Swift » is five quarters",
    "Swift uses up strength twice as fast",
    "gold above Middle",
    "spoil another's landing or cost it a star",
  ] {
    expect help.contains(words)
  }

  tab.click(css("summary"))
  expect tab.is_visible("Order it Low") and tab.is_visible("Order it Swift")
}
