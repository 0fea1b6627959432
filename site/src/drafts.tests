// A drawing that hasn't been handed in is never lost without a word.
import test_tabs { BrowserTab, css, open_tab }
import ./rules/marking { Skill }
import ./steps { briefing, draw_first_cut, drawn, labels, place, press_at, release_at }

with test_tabs

test "choosing a drill doesn't wipe an unfinished drawing" {
  tab = open_tab("/")
  draw_first_cut(tab)
  tab.click("Practice: Every branch")
  tab.press("escape")
  expect labels(tab) == ["Gland", "Vein", "Artery", "Artery"]
}

test "she can keep drawing, which changes no drill, or leave the cut" {
  tab = open_tab("/")
  tab.click("Add a shape")
  tab.click("Practice: Every branch")
  tab.click("Keep drawing")
  expect labels(tab) == ["Artery"] and tab.count(css("[aria-current=step]")) == 0

  tab.click("Practice: Every branch")
  tab.click("Leave it")
  expect labels(tab) == [] and briefing(tab) == "Every branch Step 1 of 4 · 0° tilt"
  expect tab.is_focused(css("#briefing"))
}

test "no button takes a drawing away for good, unless she's asked first" {
  set_time_limit(120s)
  tab = open_tab("/")
  tab.set_frame_rate(2)
  tab.click("Practice: Slanted tubes")
  tab.click("Add a shape")

  worded = tab.texts(css("button:enabled:not(.skill *)")).map(text => css("button", text: text))
  on_cards = Skill.all.map(skill => css(".skill-{skill.name} button"))
  tab.click(each(worded + on_cards))
  tab.press("escape")
  if tab.count(css(".drawn")) == 0 {
    tab.press(if tab.is_disabled("Redo") { "ctrl+z" } else { "ctrl+shift+z" })
  }

  expect tab.count(css(".drawn")) > 0
}

test "a reload keeps an unfinished drawing" {
  tab = open_tab("/")
  draw_first_cut(tab)
  tab.reload()
  expect labels(tab) == ["Gland", "Vein", "Artery", "Artery"]
}

// The labels, and each shape's place and size.
fn sheet(tab: BrowserTab) -> (List<Text>, List<List<Int>>) {
  shapes = List.filled_by(labels(tab).size, i => drawn(tab, ".drawn:nth-of-type({i + 1})"))
  (labels(tab), shapes)
}

test "whatever was last done to a drawing, a reload shows it as it was" {
  set_time_limit(120s)
  tab = open_tab("/")
  tab.set_frame_rate(2)
  place(tab, "Vein", 20.0, -10.0)
  tab.click("Add a shape")
  tab.press("left")
  match each(0..6) {
    0 => tab.press("down")
    1 => tab.type("Length", "30")
    2 => tab.type("Label of the selected shape", "Gland")
    3 => tab.click("Erase")
    4 => tab.click("Undo")
    else => {
      press_at(tab, 20.0, -10.0)
      release_at(tab, 30.0, 30.0)
    }
  }

  before = sheet(tab)
  tab.reload()
  expect sheet(tab) == before
}

test "a reload doesn't bring back a drawing that was marked or left" {
  tab = open_tab("/")
  tab.click("Add a shape")
  for button in each(["Make the cut"][..], ["Skip", "Leave it"][..]) { tab.click(button) }
  tab.reload()
  expect labels(tab) == [] and tab.is_disabled("Make the cut")
}
