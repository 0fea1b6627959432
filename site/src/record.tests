// The record of her cuts, as it's kept and as it's shown.
import test_tabs { BrowserTab, css, open_tab }
import ./rules/drawing { reoriented }
import ./rules/record { Cut }
import ./rules/samples { exact, mirrored, recorded, squashed, turned }
import ./rules/specimen { Tissue }
import ./steps {
  briefing, cards, column, cut_anyhow, draw, drawn, exact_in, kept_cuts, numbers, open_at,
  open_with_record, question_in, record_key, tap_mirrored,
}

with test_tabs

fn assorted() -> List<Cut> {
  List.filled(4, recorded(:below, mirrored))
    + List.filled(4, recorded(:above, squashed))
    + [recorded(:above, mirrored), recorded(:below, turned), recorded(:below, exact)]
}

test "a marked cut is kept with its slice, its side and the drawing as she drew it" {
  tab = open_tab("/")
  tab.click("Practice: Left and right")
  truth = question_in(tab).answer()
  tap_mirrored(tab, question_in(tab))
  expect kept_cuts(tab) == []
  tab.double_click("Make the cut")
  expect tab.texts(css(".headline")) == ["Mirrored left to right"]

  [cut] = kept_cuts(tab) else panic("not one cut")
  expect cut.side == :below and cut.sections.size == 2 and cut.drawing.size == 2
  for at, section in truth {
    expect (cut.sections[at].oval.center - section.oval.center).length() < 0.001
    expect cut.drawing[at].oval.center.x.is_near(-section.oval.center.x, 0.5)
  }
}

test "a record that can't be read starts empty, and her progress is kept" {
  unreadable = each(`{"cuts":[{"side":"ab`, `{"cuts":[{"side":"behind"}]}`)
  tab = open_at(`{"slant":{"step":2}}`, 7, record: unreadable)
  expect briefing(tab) == "Slanted tubes Step 3 of 4 · 57° tilt"
  cut_anyhow(tab)
  expect kept_cuts(tab).size == 1
}

test "starting over empties the record" {
  tab = open_tab("/")
  tab.set_frame_rate(2)
  cut_anyhow(tab)
  expect kept_cuts(tab).size == 1
  for button in ["How it works", "Start over", "Forget them"] { tab.click(button) }
  expect kept_cuts(tab) == []
}

test "an empty record has no habit, count or picture" {
  tab = open_tab("/")
  tab.click("Your habits")
  expect tab.count(css(".no-habit")) == 1 and tab.count(css(".habit, .habits, .cuts")) == 0
  expect column(tab, 2) + column(tab, 3) == List.filled(10, "Not tested yet")
}

test "one mirrored cut is counted from its own side, and choosing its count heads the pictures" {
  tab = open_at("\{}", 1)
  draw(tab, reoriented(exact_in(tab), :sideways))
  tab.click("Make the cut")
  tab.click("Your habits")
  expect tab.count(css(".no-habit")) == 1
  expect column(tab, 2) == ["1 of 1 cut", "0 of 1 cut", "0 of 1 cut", "0 of 1 cut", "0 of 1 cut"]
  expect column(tab, 3) == List.filled(5, "Not tested yet")

  tab.click("Flipping left to right, from above: 1 of 1 cut")
  expect tab.texts(css("#cuts h3")) == ["Seen from above, where you flip left and right"]
  expect cards(tab) == ["Mirrored left to right"]
  tab.click("Show all")
  expect tab.texts(css("#cuts h3")) == ["Your cuts, newest first"]
}

test "the record has her habits, then its counts, and then its cuts with the newest first" {
  tab = open_with_record(assorted())
  expect tab.texts(css(".habit")) == ["Seen from above, you flatten top to bottom: 4 of 5 cuts."]
  tab.click("Your habits")
  expect tab.texts(css(".habits b")) == [
    "Seen from above, you flatten top to bottom: 4 of 5 cuts.",
    "Seen from below, you flip left and right: 4 of 6 cuts.",
  ]
  expect tab.has_text(css(".habits li:first-child"), "The glass looks shallower than it is.")

  expect tab.texts(css("th")) == ["Mistake", "From above", "From below"]
  expect tab.texts(css("tbody tr")) == [
    "Flipping left to right 1 of 5 cuts 4 of 6 cuts",
    "Flipping top to bottom 0 of 5 cuts 0 of 6 cuts",
    "Flattening left to right 0 of 5 cuts 0 of 6 cuts",
    "Flattening top to bottom 4 of 5 cuts 0 of 6 cuts",
    "Turning 0 of 5 cuts 1 of 6 cuts",
  ]
  expect cards(tab).size == 11
    and tab.texts(css(".cuts li"))[..4] == [
      "TOP You saw the slice Seen from below",
      "TOP Turned a quarter clockwise Seen from below",
      "TOP Mirrored left to right Seen from above",
      "TOP 1 of 3 right Seen from above",
    ]

  // The turned drawing is shown as she drew it.
  expect drawn(tab, ".cuts li:nth-child(2) .drawn.tissue-artery") == [20, -30, 0, 5, 5]
  expect numbers(tab, ".cuts li:nth-child(2) .tissue-artery > .wall", "points")[..2] == [-25, -20]
}

test "a count is chosen by keys, and shows just its own cuts" {
  tab = open_with_record(assorted())
  tab.press_in("Your habits", "enter")

  // The stops before it are Close, the table's own box and the count from above.
  for _ in 0..4 { tab.press("tab") }
  expect tab.is_focused("Flipping left to right, from below: 4 of 6 cuts")
  tab.press("enter")
  expect tab.texts(css(".cuts li")) == List.filled(4, "TOP Mirrored left to right Seen from below")
  tab.press("enter")
  expect cards(tab).size == 11

  tab.press("tab")
  tab.press("enter")
  expect cards(tab) == [] and tab.is_visible("No cut has that mistake.")
  tab.press_in("Show all", "enter")
  expect cards(tab).size == 11 and tab.is_focused(css("#cuts"))
  tab.press("escape")
  expect tab.count(css("dialog")) == 0 and tab.is_focused("Your habits")
}

test "older progress is kept, and looking at the record shows no answer and changes nothing" {
  set_time_limit(120s)
  tab = open_at(`{"slant":{"step":2}}`, 7)
  tab.set_frame_rate(2)
  expect briefing(tab) == "Slanted tubes Step 3 of 4 · 57° tilt" and kept_cuts(tab) == []

  cut_anyhow(tab)
  marked = (tab.texts(css(".headline")), outlines(tab))
  tab.click("Next cut")
  tab.click("Skip")
  for key_name in ["a", "left"] { tab.press(key_name) }

  before = state_of(tab)
  for _ in 0..2 {
    tab.click("Your habits")
    expect (cards(tab), outlines(tab)) == marked
    tab.click(css("#cuts h3"))
    for key_name in ["a", "backspace", "ctrl+z", "ctrl+enter"] { tab.press(key_name) }
    tab.click("Close")
    expect state_of(tab) == before
    tab.reload()
    expect state_of(tab) == before
  }
}

// The outline of every true shape that's anywhere on the page.
fn outlines(tab: BrowserTab) -> List<Text> {
  Tissue.all.filter_map(tissue => {
    wall = css(".tissue-{tissue.name} > .wall")
    if tab.count(wall) == 0 { none } else { tab.attribute(wall, "points") }
  })
}

// The specimen's place in the picture, her drawing, and all that's saved.
fn state_of(tab: BrowserTab) -> (Text?, List<Int>, Text?, Text?) {
  (
    tab.attribute(css(".top-mark"), "transform"),
    drawn(tab),
    tab.stored(:local, "seeing-the-slice"),
    tab.stored(:local, record_key),
  )
}

test "a full record fits a phone, and a count brings its cuts into view" {
  set_time_limit(120s)
  tab = open_with_record(
    List.filled(15, recorded(:below, mirrored)) + List.filled(15, recorded(:above, turned))
  )
  tab.resize(360, 640)
  expect not tab.overflows_horizontally(css("html"))
  tab.click("Your habits")
  expect cards(tab).size == 30 and not tab.overflows_horizontally(css("dialog, dialog div"))

  box = tab.bounding_box(css("dialog"))
  expect box.x >= 0.0 and box.x + box.width <= 360.0 and box.y + box.height <= 640.0
  tab.click("Turning, from above: 15 of 15 cuts")
  expect cards(tab).size == 15 and 0.0 < tab.bounding_box(css(".cuts li:first-child")).y < 500.0
}
