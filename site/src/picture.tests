// The picture of the specimen: its names and eyes, rocking it, and the blade.
import test_tabs { css, role, wait }
import ./steps { cut_anyhow, open_at }

with test_tabs

test "the blade comes to rest at the glass, and the names show only when it's clear" {
  set_time_limit(120s)
  blade = "Depth of the blade"
  tab = open_at("\{}", 1)
  cut_anyhow(tab)
  wait(3s)
  expect tab.value(blade) == "90" and tab.attribute(blade, "max") == "90"
  expect tab.count(css(".tag")) == 0

  tab.type(blade, "45")
  expect tab.value(blade) == "45" and tab.count(css(".tag")) == 0
  tab.type(blade, "0")
  expect tab.texts(css(".tag")) == ["Artery", "Vein", "Gland"]
  tab.click("Face the cut")
  wait(3s)
  expect tab.value(blade) == "90"

  // This slice is 10 mm deeper.
  tab.click(role(:button, "Next slice"))
  cut_anyhow(tab)
  wait(3s)
  expect tab.value(blade) == "100"
}
