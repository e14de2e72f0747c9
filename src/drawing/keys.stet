// How each kind of bar looks, and the keys that explain that.
import markup
import ../frame { Bar }
import ./arrows { Arrow }
import ./bars { PaintedBar }
import ./layout { Layout, Pixel }
import ./shapes { line, px }

pub table Stroke | label: Str      | color: Str | weight: F64 | is_dashed: Bool {
  critical       | "critical"      | "#b8322a"  | 1.3         | false
  redundant      | "redundant"     | "#3f7fb5"  | 0.8         | false
  suggested      | "suggested"     | "#13934f"  | 1.1         | true
  tension        | "tension"       | "#0072b2"  | 0.8         | false
  compression    | "compression"   | "#e69f00"  | 0.8         | false
  no_force       | "no force"      | "#aab4bd"  | 0.5         | false
  indeterminate  | "indeterminate" | "#8a4fbf"  | 0.6         | true
}

pub fn Stroke.paint(self, bar: Bar) -> PaintedBar {
  PaintedBar { bar, color: @color, weight: @weight, is_dashed: @is_dashed }
}

// A row of samples, each with its label. `next` is where the next sample will start.
pub type Key { next: Pixel, spacing: F64, pub readonly marks: List<Html> }

pub fn Key.new(left: Pixel, spacing: F64) -> Key { Key { next: left, spacing, marks: [] } }

pub fn Key.add_stroke(edit self, stroke: Stroke) {
  end = Pixel { x: @next.x + 34.0, y: @next.y }
  @add(line(@next, end, stroke.color, 3.0 * stroke.weight, stroke.is_dashed), end, stroke.label)
}

pub fn Key.add_arrow(edit self, places: Layout, label: Str) {
  sample = Arrow.of(places, @next, Pixel { x: 1.0, y: 0.0 }, 30.0)
  @add(sample.mark(), sample.tip, label)
}

// `end` is the sample's right end.
fn Key.add(edit self, sample: Html, end: Pixel, label: Str) {
  (x, y) = (end.x + 8.0, (end.y + 5.0).round())
  @marks.push("{sample}<text x='{px(x)}' y='{y}' font-size='13'>{label}</text>")
  @next.x += @spacing
}
