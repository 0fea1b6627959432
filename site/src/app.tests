// The page as a whole. Each of its parts has a file of tests beside this one.
import test_tabs { css, open_tab }
import ./steps { briefing, cut_anyhow, open_at }

with test_tabs

test "starting over asks first, and then forgets" {
  tab = open_tab("/")
  tab.set_frame_rate(2)
  cut_anyhow(tab)
  tab.click("How it works")
  tab.click("Start over")
  tab.click("Cancel")
  tab.click("Close")
  expect tab.count(css(".total")) == 1

  tab.click("How it works")
  tab.click("Start over")
  tab.click("Forget them")
  expect tab.count(css(".total")) == 0 and briefing(tab) == "Mixed practice Level 1 of 4 · 20° tilt"
}

test "the drill goes on if its progress can't be read or saved" {
  tab = open_at(`{"mixed_step":9}`, 1)
  tab.set_frame_rate(2)
  tab.set_storage_full(true)
  cut_anyhow(tab)
  tab.click("Next cut")
  expect briefing(tab) == "Every branch Step 1 of 4 · 0° tilt"
}

test "it fits a phone" {
  tab = open_tab("/")
  tab.resize(360, 740)
  tab.click("Add a shape")
  expect not tab.overflows_horizontally(css("html, .notes > *, .labels, .skill"))
  tab.click("Make the cut")
  expect not tab.overflows_horizontally(css("html, .notes > *, .blade, .skill"))

  // The next specimen comes into view, though its button is far down the page.
  tab.click("Next cut")
  expect 0.0 < tab.bounding_box(css(".stage")).y < 700.0
}

test "random use breaks nothing" {
  set_time_limit(240s)
  tab = open_tab("/")
  tab.set_frame_rate(2)
  tab.run_random_steps(60)
}
