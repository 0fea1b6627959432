// What the page tests do to the page, and how they read it back.
import json { Json }
import math { tau }
import test_tabs { BrowserTab, css, open_blank_tab, role }
import vectors { vec2 }
import ./rules/camera { Camera }
import ./rules/coach { Progress }
import ./rules/drawing { Shape }
import ./rules/marking { model_drawing }
import ./rules/question { Question }
import ./rules/record { Cut, Record }
import ./rules/setter { set_question }
import ./rules/space { Spot }

pub data Stored { progress: Progress, seed: Int }
Stored is Json

pub const record_key = "seeing-the-slice-record"

// Opens the page in a browser that has saved this progress and record, as JSON.
pub fn open_at(progress: Str, seed: Int, record: Str? = none) -> BrowserTab {
  tab = open_blank_tab()
  if record is some(text) { tab.store(:local, record_key, text) }
  tab.store(:local, "seeing-the-slice", "\{\"progress\":{progress},\"seed\":{seed}}")
  tab.visit("/")
  tab.set_frame_rate(5)
  tab
}

pub fn choose(tab: BrowserTab, label: Str) { tab.click(css(".labels button", text: label)) }

pub fn press_at(tab: BrowserTab, x: F64, y: F64) {
  tab.point_at(css("#sheet"), x, y)
  tab.pointer_down()
}

pub fn release_at(tab: BrowserTab, x: F64, y: F64) {
  tab.point_at(css("#sheet"), x, y)
  tab.pointer_up()
}

pub fn place(tab: BrowserTab, label: Str, x: F64, y: F64) {
  choose(tab, label)
  press_at(tab, x, y)
  tab.pointer_up()
}

pub fn sketch_loop(tab: BrowserTab, label: Str, x: F64, y: F64, across: F64, down: F64) {
  choose(tab, label)
  press_at(tab, x + across / 2.0, y)
  for i in 1..20 {
    turn = tau * F64(i) / 20.0
    tab.point_at(css("#sheet"), x + turn.cos() * across / 2.0, y + turn.sin() * down / 2.0)
  }

  tab.pointer_up()
}

// The numbers in an attribute, to the nearest whole one. `text` chooses among several elements.
pub fn numbers(tab: BrowserTab, selector: Str, attribute: Str, text: Str? = none) -> List<Int> {
  value = tab.attribute(css(selector, text: text), attribute) else panic("no such attribute")
  words = value.replace("(", " ").replace(")", " ").replace(",", " ")
  words.split(' ')
    .list()
    .filter_map(word => word.to_float())
    .map(number => number.round().to_int_clamped())
}

// The x, y, angle and two radii of the drawn oval that has this class.
pub fn drawn(tab: BrowserTab, selector: Str = ".drawn") -> List<Int> {
  numbers(tab, selector, "transform") + numbers(tab, selector, "rx") + numbers(tab, selector, "ry")
}

pub fn labels(tab: BrowserTab) -> List<Text> { tab.texts(css(".shape-label")) }

// The first cut has arteries at (14, 34) and (-30, 7), a vein at (-22, -30), and a gland that's
// about 32 across at (31, -23). With an `x_scale` of -1, this draws its mirror image.
pub fn draw_first_cut(tab: BrowserTab, x_scale: F64 = 1.0, has_branch: Bool = true) {
  sketch_loop(tab, "Gland", 30.0 * x_scale, -22.0, 32.0, 30.0)
  place(tab, "Vein", -20.0 * x_scale, -28.0)
  place(tab, "Artery", 16.0 * x_scale, 32.0)
  if has_branch { place(tab, "Artery", -28.0 * x_scale, 5.0) }
}

pub fn stored(tab: BrowserTab) -> Stored {
  json.decode<Stored>(tab.stored(:local, "seeing-the-slice") else panic("nothing is saved"))
}

// Works out the cut that's showing from what the page has saved.
pub fn question_in(tab: BrowserTab) -> Question {
  saved = stored(tab)
  set_question(saved.progress.lesson(), saved.seed)
}

// Where the middle of an element is laid out over the picture, from -1 to 1 each way.
pub fn place_in_picture(tab: BrowserTab, selector: Str) -> Spot {
  (box, canvas) = (tab.bounding_box(css(selector)), tab.bounding_box(css("canvas")))
  middle = vec2(box.x + box.width / 2.0 - canvas.x, box.y + box.height / 2.0 - canvas.y)
  middle * (2.0 / canvas.width) - vec2(1.0, 1.0)
}

// Whether both ends of every tube are painted where the camera puts them.
pub fn is_painted_whole(tab: BrowserTab, question: Question, camera: Camera) -> Bool {
  half_width = tab.bounding_box(css("canvas")).width / 2.0
  ends = question.specimen.tubes.flat_map(tube => [tube.path[1], tube.path[tube.path.size - 2]])
  ends.all(point => {
    at = (camera.project(point) + vec2(1.0, 1.0)) * half_width
    tab.color_at(css("canvas"), at.x, at.y).a == 255
  })
}

pub fn exact_in(tab: BrowserTab) -> List<Shape> { model_drawing(question_in(tab)) }

pub fn draw_correctly(tab: BrowserTab) { draw(tab, exact_in(tab)) }

pub fn draw_answer(tab: BrowserTab, question: Question) { draw(tab, model_drawing(question)) }

pub fn draw(tab: BrowserTab, drawing: [Shape]) {
  for shape in drawing {
    place(tab, shape.tissue.label, shape.oval.center.x, shape.oval.center.y)
    tab.type("Length", shape.oval.length.to_fixed(0))
    tab.type("Width", shape.oval.width.to_fixed(0))
    tab.type("Angle", shape.oval.angle.round().floor_mod(180.0).abs().to_fixed(0))
  }
}

// Taps a circle for each true shape, mirrored left to right.
pub fn tap_mirrored(tab: BrowserTab, question: Question) {
  for section in question.answer() {
    place(tab, section.tissue.label, -section.oval.center.x, section.oval.center.y)
  }
}

// Hands in one circle, in the middle of the sheet.
pub fn cut_anyhow(tab: BrowserTab) {
  tab.click("Add a shape")
  tab.click("Make the cut")
}

// Draws this many lessons' cuts exactly, and goes on to the next.
pub fn pass_cuts(tab: BrowserTab, count: Int) {
  for _ in 0..count {
    draw_correctly(tab)
    tab.click("Make the cut")
    tab.click("Next cut")
  }
}

// The headline, and the lesson that's up next.
pub fn make_the_cut(tab: BrowserTab) -> List<Text> {
  tab.click("Make the cut")
  tab.texts(css(".headline, .up-next"))
}

pub fn briefing(tab: BrowserTab) -> Text { tab.texts(css(".briefing")).join("") }

pub fn kept_cuts(tab: BrowserTab) -> List<Cut> {
  json.decode<Record>(tab.stored(:local, record_key) else return []).cuts
}

// Opens the page with these cuts in the record, oldest first.
pub fn open_with_record(cuts: [Cut]) -> BrowserTab {
  var record = Record()
  for cut in cuts { record.add(cut) }
  open_at("\{}", 1, record: json.encode(record))
}

// These read the pictures and the counts of "Your habits".
pub fn cards(tab: BrowserTab) -> List<Text> { tab.texts(css(".cuts li b")) }

pub fn column(tab: BrowserTab, number: Int) -> List<Text> {
  tab.texts(css("td:nth-child({number})"))
}

// The middle of the true vein, which the pin with its number is on.
pub fn true_vein(tab: BrowserTab) -> List<Int> {
  number = tab.texts(css(".remarks .tissue-vein .count"))[0]
  numbers(tab, ".pin", "transform", text: number)
}

pub const next_slice_button = role(:button, "Next slice")

pub fn go_deeper(tab: BrowserTab, slices: Int) {
  for _ in 0..slices {
    cut_anyhow(tab)
    tab.click(next_slice_button)
  }
}
