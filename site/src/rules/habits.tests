import ./drawing { Shape }
import ./samples { exact, mirrored, recorded, squashed, three_circles, turned }

fn add(edit record: Record, times: Int, side: Side, drawing: [Shape]) {
  for _ in 0..times { record.add(recorded(side, drawing)) }
}

fn counts(record: Record, side: Side) -> List<Text> {
  Mistake.all.map(mistake => count_of(Topic { side, mistake }, entries_of(record)).words())
}

fn habits(record: Record) -> List<Text> {
  habits_in(entries_of(record)).map(habit => habit.sentence())
}

test "a habit takes four cuts and a third of those that tested it, and old cuts drop out" {
  var record = Record()
  add(edit record, 3, :below, mirrored)
  expect counts(record, :below)[0] == "3 of 3 cuts" and habits(record) == []
  expect counts(record, :above).all(words => words == "Not tested yet")

  add(edit record, 1, :below, mirrored)
  expect habits(record) == ["Seen from below, you flip left and right: 4 of 4 cuts."]

  add(edit record, 8, :below, exact)
  expect habits(record) == ["Seen from below, you flip left and right: 4 of 12 cuts."]
  expect examples_of(Topic { side: :below, mistake: :flips_across }, entries_of(record)).size == 4

  add(edit record, 1, :below, exact)
  expect counts(record, :below)[0] == "4 of 13 cuts" and habits(record) == []

  add(edit record, 18, :above, exact)
  expect counts(record, :below)[0] == "3 of 12 cuts"
}

test "a count is out of the cuts from its side that tested it" {
  var record = Record()
  add(edit record, 1, :above, squashed)
  add(edit record, 2, :above, exact[..2])
  add(edit record, 1, :above, exact[..1])
  add(edit record, 1, :below, turned)
  expect counts(record, :above)
    == ["0 of 3 cuts", "0 of 1 cut", "0 of 3 cuts", "1 of 1 cut", "0 of 4 cuts"]
  expect counts(record, :below)
    == ["0 of 1 cut", "0 of 1 cut", "0 of 1 cut", "0 of 1 cut", "1 of 1 cut"]
}

test "the largest share is first, and ties go to above and then by the order of the mistakes" {
  var record = Record()
  add(edit record, 5, :below, three_circles((-6, -4), (4, -2), (2, 6)))
  add(edit record, 5, :below, mirrored)
  add(edit record, 4, :above, turned)
  add(edit record, 4, :above, mirrored[..2])
  add(edit record, 4, :above, squashed)
  expect habits(record) == [
    "Seen from above, you flatten top to bottom: 4 of 8 cuts.",
    "Seen from below, you flip left and right: 5 of 10 cuts.",
    "Seen from below, you flatten left to right: 5 of 10 cuts.",
    "Seen from below, you flatten top to bottom: 5 of 10 cuts.",
    "Seen from above, you flip left and right: 4 of 12 cuts.",
    "Seen from above, you turn the layout: 4 of 12 cuts.",
  ]
}

// A record that was written by hand may hold any shapes at all.
test "whatever a record holds, each count is of its own cuts" (record: Record, topic: Topic) {
  entries = entries_of(record)
  count = count_of(topic, entries)
  expect examples_of(topic, entries).size == count.made
  expect count.made <= count.tested <= record.cuts.count(cut => cut.side == topic.side)
}
