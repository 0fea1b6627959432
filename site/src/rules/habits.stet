// Counts her mistakes over the record, and finds those that have become habits.
import ./marking { Report }
import ./mistakes { Mistake, finding }
import ./plane { Side }
import ./record { Cut, Record }

// A mistake is a habit once it's made in this many cuts, so that a few unlucky ones aren't.
const least_cuts_for_habit = 4

// It also has to be made in one in this many of the cuts that tested it, or more.
const rarest_habit_one_in = 3

// A recorded cut with its report, so that it's marked once and not for every count.
pub type Entry { pub readonly cut: Cut, pub readonly report: Report }
  claim identical(@report, @cut.report())

pub fn entries_of(record: Record) -> List<Entry> {
  claim result.size == record.cuts.size
  claim every i, entry in result { identical(entry.cut, record.cuts[i]) }

  record.cuts.map(cut => Entry { cut, report: cut.report() })
}

// One mistake, in the cuts that were seen from one side.
pub data Topic { side: Side, mistake: Mistake }

pub data Count { topic: Topic, made: Size, tested: Size }

// The cuts that a count's first number stands for.
pub fn examples_of(topic: Topic, entries: [Entry]) -> List<Entry> {
  entries.filter(
    entry => entry.cut.side == topic.side and finding(entry.report, topic.mistake) == :made
  )
}

pub fn count_of(topic: Topic, entries: [Entry]) -> Count {
  claim result.topic == topic and result.made <= result.tested
  claim result.made == examples_of(topic, entries).size
  claim result.made == entries.count(
    entry => entry.cut.side == topic.side and finding(entry.report, topic.mistake) == :made
  )
  claim result.tested == entries.count(
    entry => entry.cut.side == topic.side and finding(entry.report, topic.mistake) != :untested
  )

  findings = entries
    .filter(entry => entry.cut.side == topic.side)
    .map(entry => finding(entry.report, topic.mistake))
  Count {
    topic,
    made: findings.count(found => found == :made),
    tested: findings.count(found => found != :untested),
  }
}

// The largest share is first. Ties go to cuts from above, and then by the order of the mistakes.
pub fn habits_in(entries: [Entry]) -> List<Count> {
  claim every habit in result {
    habit == count_of(habit.topic, entries) and habit.made >= 4 and habit.made * 3 >= habit.tested
  }

  claim every topic: Topic {
    count = count_of(topic, entries)
    if count.made >= 4 and count.made * 3 >= count.tested { result.has(count) }
  }

  Side.all
    .flat_map(side => Mistake.all.map(mistake => count_of(Topic { side, mistake }, entries)))
    .filter(count => count.is_habit())
    .sorted_by(count => -count.share())
}

fn Count.is_habit(self) -> Bool {
  @made >= least_cuts_for_habit and @made * rarest_habit_one_in >= @tested
}

fn Count.share(self) -> F64 { F64(@made) / F64(@tested) }

pub fn Count.words(self) -> Text {
  if @tested == 0 { "Not tested yet" } else { "{@made} of {@tested.with_noun("cut", "cuts")}" }
}

pub fn Count.sentence(self) -> Text {
  "Seen from {@topic.side.name}, you {deed(@topic.mistake)}: {@words()}."
}

pub table deed(mistake: Mistake) -> Str {
  :flips_across    => "flip left and right"
  :flips_down      => "flip top and bottom"
  :flattens_across => "flatten left to right"
  :flattens_down   => "flatten top to bottom"
  :turns           => "turn the layout"
}
