// Reads a report back, as a person would. It only knows the generated frames' names, J0, J1 and so
// on.
import big { Integer }
import system
import ./model { Row }

// A line at the margin, and the indented lines below it.
pub data Paragraph { heading: Text, lines: List<Text> }
pub data Reading { paragraphs: List<Paragraph> }

pub fn Reading.of(report: Str) -> Reading {
  var paragraphs = List<Paragraph>()
  for line in report.replace(",\n    ", ", ").replace(",\n  ", ", ").lines() {
    if line.strip_prefix("  ") is some(item) {
      paragraphs[paragraphs.size - 1].lines.push(item)
    } else if not line.is_empty() {
      paragraphs.push(Paragraph { heading: line, lines: [] })
    }
  }

  Reading { paragraphs }
}

fn Reading.lines_under(self, start: Str) -> List<Text> {
  @paragraphs.filter(each => each.heading.starts_with(start)).flat_map(each => each.lines)
}

pub fn Reading.bars_under(self, start: Str) -> List<(Int, Int)> {
  @lines_under(start).flat_map(line => bars_in(line))
}

pub fn Reading.suggestions(self) -> List<(Int, Int)> {
  @lines_under("Suggested bars").map(line => {
    ["bar", from, to] = line.words().list() else panic("not a bar: {line}")
    (joint_named(from), joint_named(to))
  })
}

// Returns the joints of each cluster that has this label.
pub fn Reading.clusters(self, label: Str) -> List<List<Int>> {
  @cluster_lists(label).map(list => list.split_text(", ").map(name => joint_named(name)))
}

pub fn Reading.lone_bars(self) -> List<(Int, Int)> {
  @cluster_lists("bars on their own").flat_map(list => bars_in(list))
}

fn Reading.cluster_lists(self, label: Str) -> List<Text> {
  @lines_under("Rigid clusters").filter_map(line => "{try line.strip_prefix("{label}: ")}")
}

fn bars_in(list: Str) -> List<(Int, Int)> {
  list.split_text(", ").map(name => {
    (from, some(to)) = name.cut('-') else panic("not a bar: {name}")
    (joint_named(from), joint_named(to))
  })
}

fn joint_named(name: Str) -> Int {
  name.strip_prefix("J")?.to_int() else panic("no joint {name}")
}

pub data Fraction { top: Integer, bottom: Integer }

fn Fraction.of(text: Str) -> Fraction {
  (top, bottom) = text.trim_chars(ascii_set("(,)")).cut('/')
  Fraction { top: whole(top), bottom: whole(bottom else "1") }
}

fn whole(digits: Str) -> Integer {
  Integer.parse_decimal(digits, system.no_limit) else panic("not a number: {digits}")
}

pub data Velocity { joint: Int, arrow: Text, x: Fraction, y: Fraction }

pub fn Velocity.speed(self) -> F64 {
  model.ratio(@x.top, @x.bottom).hypot(model.ratio(@y.top, @y.bottom))
}

pub fn Velocity.heading(self) -> (F64, F64) {
  model.Pair { x: @x.top.mul(@y.bottom), y: @y.top.mul(@x.bottom) }.heading()
}

pub data Shown { title: Text, velocities: List<Velocity> }

pub fn Reading.motions(self) -> List<Shown> {
  @paragraphs.filter(each => each.heading.starts_with("Motion ")).map(paragraph => Shown {
    title: paragraph.heading.trim_suffix(":"),
    velocities: paragraph.lines.map(line => {
      [name, arrow, x, y] = line.words().list() else panic("not a velocity: {line}")
      Velocity { joint: joint_named(name), arrow, x: Fraction.of(x), y: Fraction.of(y) }
    }),
  })
}

pub fn Shown.fractions(self) -> List<Fraction> { @velocities.flat_map(each => [each.x, each.y]) }

// Returns the motion as the model takes it, scaled up to whole numbers.
pub fn Shown.row(self, joint_count: Size) -> Row {
  var scale = Integer.from_int(1)
  for each in @fractions() {
    scale =
      scale.mul(quotient(each.bottom, scale.magnitude.gcd(each.bottom.magnitude).to_integer()))
  }

  var pairs = List.filled(joint_count, model.pair(0, 0))
  for each in @velocities {
    pairs[each.joint].x = each.x.top.mul(quotient(scale, each.x.bottom))
    pairs[each.joint].y = each.y.top.mul(quotient(scale, each.y.bottom))
  }

  model.row_of(pairs)
}

fn quotient(number: Integer, factor: Integer) -> Integer {
  (number.div_rem_truncated(factor) else panic("a denominator isn't 0")).quotient
}
