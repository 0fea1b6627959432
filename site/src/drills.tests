// Which lesson is set, and how the drills open, move and are set aside.
import test_tabs
import ./steps { briefing, open_at }

with test_tabs

test "a drill that's waiting keeps its step when it's chosen, and loses it when it's set aside" {
  tab = open_at(`{"sides":{"step":1},"slant":{"step":2}}`, 1)
  expect briefing(tab) == "Left and right Step 2 of 4 · 18° tilt"
  tab.click("Practice: Slanted tubes")
  expect briefing(tab) == "Slanted tubes Step 3 of 4 · 57° tilt"
  tab.click("Set aside: Slanted tubes")
  expect briefing(tab) == "Left and right Step 2 of 4 · 18° tilt"
  tab.click("Practice: Slanted tubes")
  expect briefing(tab) == "Slanted tubes Step 1 of 4 · 42° tilt"
}
