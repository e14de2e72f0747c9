// Draws the findings as an SVG picture, with one panel for the bars, one for the rigid clusters,
// one for each motion and one for any loads.
import markup
import unicode/wrapping
import ./analysis { Findings, Role }
import ./clusters { Cluster }
import ./frame { Bar, Frame }
import ./drawing/layout { Pixel, width }
import ./loading { Loading }
import ./drawing/arrows { Arrow }
import ./drawing/bars { PaintedBar }
import ./drawing/canvas { Canvas, Marks }
import ./drawing/shapes { circle, ink, line, px }
import ./report
import ./statics { Forces, Strain }

const header_height = 64.0
const title_height = 24.0
const title_columns = 80.0  // This many bold digits fit across the page.
const key_height = 24.0
const load_key_spacing = 160.0
const cluster_colors = ["#0072b2", "#e69f00", "#009e73", "#cc79a7", "#56b4e9", "#d55e00"]

// The largest known force adds this to its bar's weight, and the others add their share of it.
const force_weight = 2.0

table Stroke    | label: Str      | color: Str | weight: F64 | is_dashed: Bool {
  critical      | "critical"      | "#b8322a"  | 1.3         | false
  redundant     | "redundant"     | "#3f7fb5"  | 0.8         | false
  suggested     | "suggested"     | "#13934f"  | 1.1         | true
  tension       | "tension"       | "#0072b2"  | 0.8         | false
  compression   | "compression"   | "#e69f00"  | 0.8         | false
  no_force      | "no force"      | "#aab4bd"  | 0.5         | false
  indeterminate | "indeterminate" | "#8a4fbf"  | 0.6         | true
}

table stroke_for(role: Role) -> Stroke {
  :critical            => :critical
  :redundant or :spare => :redundant
}

table stroke_under(strain: Strain) -> Stroke {
  :tension       => :tension
  :compression   => :compression
  :no_force      => :no_force
  :indeterminate => :indeterminate
}

data Panel { title: Text, content: Html, extra_height: F64 = 0.0 }

pub fn svg(frame: Frame, findings: Findings) -> Text {
  canvas = Canvas.of(frame)
  var panels: List<Panel> = [
    Panel { title: "Bars", content: bars_by_role(canvas, findings) },
    Panel {
      title: "Rigid clusters (black is held still)",
      content: cluster_marks(canvas, findings),
    },
  ]
  for wobble in report.wobbles(findings) {
    moving = Marks { arrows: arrows.for_motion(wobble.motion, canvas.layout) }
    content: Html = "{canvas.paint(:faint, moving)}"
    panels.push(Panel { title: wobble.title, content })
  }

  if findings.loading is some(loading) {
    panels.push(load_panel(canvas, loading, findings.is_rigid()))
  }

  page(canvas, report.verdict(findings), panels).xml()
}

fn page(canvas: Canvas, verdict: Str, panels: [Panel]) -> Html {
  var stacked = List<Html>(), top = header_height
  for panel in panels {
    var title = List<Html>(), baseline = 0.0
    for row in wrapping.at_spaces(panel.title, title_columns, text => F64(text.size)) {
      baseline += title_height
      title.push("""
        <text x="24" y="{px(baseline)}" font-size="15" font-weight="bold">{row}</text>\n
        """)
    }

    stacked.push("""
      <g transform="translate(0 {px(top)})">
      <line x1="24" y1="0" x2="{px(width - 24.0)}" y2="0" stroke="#dde2e6"/>
      {title}<g transform="translate(0 {px(baseline)})">{panel.content}</g></g>\n
      """)
    top += baseline + canvas.layout.height + panel.extra_height
  }

  """
    <svg xmlns="http://www.w3.org/2000/svg" width="{px(width)}" height="{px(top)}" viewBox="0 0 {px(width)} {px(top)}" font-family="sans-serif" fill="{ink}">
    {canvas.definitions()}
    <rect width="{px(width)}" height="{px(top)}" fill="white"/>
    <text x="24" y="40" font-size="18" font-weight="bold">{verdict}</text>
    {stacked}</svg>\n
    """
}

fn bars_by_role(canvas: Canvas, findings: Findings) -> Html {
  // Bars may run along each other, so the thicker kind goes underneath.
  var painted = List<PaintedBar>()
  for stroke in [Stroke.critical, Stroke.redundant] {
    for index, bar in canvas.frame.bars {
      if stroke_for(findings.roles[index]) == stroke { painted.push(stroke.paint(bar)) }
    }
  }

  for bar in findings.suggestions { painted.push(Stroke.suggested.paint(bar)) }

  legend = key([:critical, :redundant, :suggested], Pixel { x: width - 400.0, y: -5.0 }, 130.0)
  "{canvas.paint(:colored, Marks { bars: painted })}{legend}"
}

// Returns a row of samples, `spacing` apart. `left` is where the first one starts.
fn key(strokes: [Stroke], left: Pixel, spacing: F64) -> List<Html> {
  var marks = List<Html>()
  for index, stroke in strokes {
    start = Pixel { x: left.x + spacing * F64(index), y: left.y }
    end = Pixel { x: start.x + 34.0, y: start.y }
    marks.push(line(start, end, stroke.color, 3.0 * stroke.weight, stroke.is_dashed))
    marks.push(key_label(end, stroke.label))
  }

  marks
}

// `end` is where the label's sample ends.
fn key_label(end: Pixel, label: Str) -> Html {
  "<text x='{px(end.x + 8.0)}' y='{(end.y + 5.0).round()}' font-size='13'>{label}</text>"
}

fn cluster_marks(canvas: Canvas, findings: Findings) -> Html {
  var painted = List<PaintedBar>(), rings = List<Html>()
  var colors_at = List.filled(canvas.frame.joints.size, List<Text>())
  for index, cluster in findings.clusters {
    taken = cluster.joints.flat_map(joint => colors_at[joint])
    color = if cluster.is_still { ink } else { cluster_color(index, taken) }
    for joint in cluster.joints { colors_at[joint].push_unique(color) }

    weight = if cluster.is_lone_bar() { 0.6 } else { 1.6 }
    for bar in cluster.bars {
      painted.push(PaintedBar { bar: canvas.frame.bars[bar], color, weight })
    }

    // No bar shows that these belong. A joint's rings are nested, since it may need several.
    for joint in joints_without_bars(canvas.frame, cluster) {
      rings.push(ring(canvas, joint, color, colors_at[joint].size))
    }
  }

  "{canvas.paint(:clustered, Marks { bars: bars.layered(painted, canvas.layout), rings })}"
}

fn joints_without_bars(frame: Frame, cluster: Cluster) -> List<Size> {
  ends = Set.of(cluster.bars.flat_map(bar => [frame.bars[bar].from, frame.bars[bar].to]))
  cluster.joints.filter(joint => not ends.has(joint))
}

fn ring(canvas: Canvas, joint: Size, color: Str, level: Int) -> Html {
  radius = canvas.layout.joint_radius() + 1.2 * canvas.layout.pen() * F64(level)
  circle(canvas.layout.joints[joint], radius, canvas.layout.pen(), color, fill: "none")
}

// Clusters take the colors in turn. But two of one color that share a joint would look like one
// body, so a color that's `taken` at the cluster's joints is passed over, unless they all are.
fn cluster_color(turn: Int, taken: [Text]) -> Str {
  for skipped in 0..cluster_colors.size {
    color = cluster_colors[(turn + skipped) % cluster_colors.size]
    if not taken.has(color) { return color }
  }

  cluster_colors[turn % cluster_colors.size]
}

fn load_panel(canvas: Canvas, loading: Loading, is_rigid: Bool) -> Panel {
  loads = arrows.for_loads(canvas.frame, canvas.layout)

  // The title may be too long to share its line, so the key goes below the frame.
  var left = Pixel { x: 24.0, y: canvas.layout.height + key_height / 2.0 - 5.0 }
  var marks = List<Html>()
  if loading is :carried(forces) {
    marks.append(canvas.paint(:colored, Marks {
      bars: bars_by_force(canvas, forces),
      arrows: loads,
    }))

    marks.append(key(Strain.all.map(strain => stroke_under(strain)), left, load_key_spacing))
    left.x += load_key_spacing * F64(Strain.all.size)
  } else {
    marks.append(canvas.paint(:faint, Marks { arrows: loads }))
  }

  sample = Arrow.of(canvas.layout, left, Pixel { x: 1.0, y: 0.0 }, 30.0)
  content: Html = "{marks}{sample.mark()}{key_label(sample.tip, "arrows are loads")}"
  Panel { title: report.load_summary(loading, is_rigid), content, extra_height: key_height }
}

fn bars_by_force(canvas: Canvas, forces: Forces) -> List<PaintedBar> {
  largest = forces.largest(force => force.sign() != 0)
  var painted = List<PaintedBar>()
  for index, force in forces.bars {
    stroke = stroke_under(Strain.of(force))
    share = if force is some(known) and largest is some((_, most)) {
      known.share_of(most)
    } else {
      0.0
    }

    // Widths are drawn to a tenth of a pixel, and bars that look as thick are layered by length.
    tenth = 0.1 / canvas.layout.pen()
    weight = tenth * ((stroke.weight + force_weight * share) / tenth).round()
    painted.push(PaintedBar { ..stroke.paint(canvas.frame.bars[index]), weight })
  }

  bars.layered(painted, canvas.layout)
}

fn Stroke.paint(self, bar: Bar) -> PaintedBar {
  PaintedBar { bar, color: @color, weight: @weight, is_dashed: @is_dashed }
}
