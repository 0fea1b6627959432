// A dialog that's taller than the window is read from its top.
import test_tabs { BrowserTab, css, open_tab, wait }

with test_tabs

fn open_window(width: Int, height: Int) -> BrowserTab {
  tab = open_tab("/")
  tab.set_reduced_motion(true)
  tab.resize(width, height)
  tab
}

// Whether all of an element is inside both the dialog's frame and a window of this height.
fn is_in_sight(tab: BrowserTab, target: Str, height: Int) -> Bool {
  (box, frame) = (tab.bounding_box(target), tab.bounding_box(css("dialog")))
  box.y >= max(frame.y, 0.0) and box.y + box.height <= min(frame.y + frame.height, F64(height))
}

fn open_help_at_its_top(tab: BrowserTab, height: Int) {
  tab.click("How it works")
  expect is_in_sight(tab, css(".help > h2"), height)
  expect is_in_sight(tab, css(".help > h2 + p"), height)
}

test "the help opens at its top each time, and is closed by scrolling, by keys or by Esc" {
  (width, height) = each((1366, 650), (375, 553))
  tab = open_window(width, height)
  open_help_at_its_top(tab, height)
  tab.scroll_by(css("dialog"), 0.0, 2000.0)
  wait(500ms)
  expect is_in_sight(tab, "Close", height) and not is_in_sight(tab, css(".help > h2"), height)
  tab.click("Close")

  for keys in [["tab", "tab", "enter"][..], ["escape"][..]] {
    open_help_at_its_top(tab, height)
    for key in keys { tab.press(key) }
    expect tab.count(css("dialog")) == 0
  }
}

test "every dialog that the masthead opens shows its heading, in windows of many sizes" {
  set_time_limit(120s)
  (width, height) = (each(320, 700, 1366), each(320, 550, 900))
  tab = open_window(width, height)
  buttons = tab.texts(css(".masthead button"))
  expect not buttons.is_empty()
  for button in buttons {
    tab.click(button)
    expect is_in_sight(tab, css("dialog h2", text: button), height)
    tab.press("escape")
  }
}
