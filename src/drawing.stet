// Draws the findings as an SVG picture, with one panel for the bars, one for the rigid clusters,
// one for each motion and one for any loads.
import markup
import unicode/wrapping
import ./analysis { Findings, Role }
import ./clusters { Cluster }
import ./frame { Bar, Frame }
import ./drawing/layout { Layout, Pixel, width }
import ./loading { Loading }
import ./drawing/arrows { Arrow, Arrows }
import ./drawing/names { Names }
import ./drawing/shapes { circle, dash_gap, dash_length, ink, line, px }
import ./drawing/supports
import ./report
import ./statics { Forces, Strain }

const header_height = 64.0
const title_height = 24.0
const title_columns = 80.0  // This many bold digits fit across the page.
const key_height = 24.0
const load_key_spacing = 160.0
const faint = "#aab4bd"
const cluster_colors = ["#0072b2", "#e69f00", "#009e73", "#cc79a7", "#56b4e9", "#d55e00"]

// The largest known force adds this to its bar's weight, and the others add their share of it.
const force_weight = 2.0

table Stroke    | label: Str      | color: Str | weight: F64 | is_dashed: Bool {
  critical      | "critical"      | "#b8322a"  | 1.3         | false
  redundant     | "redundant"     | "#3f7fb5"  | 0.8         | false
  suggested     | "suggested"     | "#13934f"  | 1.1         | true
  tension       | "tension"       | "#0072b2"  | 0.8         | false
  compression   | "compression"   | "#e69f00"  | 0.8         | false
  no_force      | "no force"      | "#aab4bd"  | 0.5         | false
  indeterminate | "indeterminate" | "#8a4fbf"  | 0.6         | true
}

table stroke_for(role: Role) -> Stroke {
  :critical            => :critical
  :redundant or :spare => :redundant
}

table stroke_under(strain: Strain) -> Stroke {
  :tension       => :tension
  :compression   => :compression
  :no_force      => :no_force
  :indeterminate => :indeterminate
}

type Canvas { frame: read Frame, layout: Layout, names: Names }
data Panel { title: Text, content: Html, extra_height: F64 = 0.0 }
data PaintedBar { bar: Bar, color: Text, weight: F64, is_dashed: Bool = false }

pub fn svg(frame: Frame, findings: Findings) -> Text {
  places = Layout.of(frame)
  canvas = Canvas { frame, names: Names.place(frame, places), layout: places }
  var panels: List<Panel> = [
    Panel { title: "Bars", content: canvas.bars_by_role(findings) },
    Panel { title: "Rigid clusters (black is held still)", content: canvas.clusters(findings) },
  ]
  for wobble in report.wobbles(findings) {
    content = canvas.faint_frame(arrows.for_motion(wobble.motion, canvas.layout))
    panels.push(Panel { title: wobble.title, content })
  }

  if findings.loading is some(loading) {
    panels.push(canvas.load_panel(loading, findings.is_rigid()))
  }

  canvas.page(report.verdict(findings), panels).xml()
}

// The faint bars and the joints are defined once, since there may be a great many panels.
fn Canvas.page(self, verdict: Str, panels: [Panel]) -> Html {
  var stacked = List<Html>(), top = header_height
  for panel in panels {
    var title = List<Html>(), baseline = 0.0
    for row in wrapping.at_spaces(panel.title, title_columns, text => F64(text.size)) {
      baseline += title_height
      title.push("""
        <text x="24" y="{px(baseline)}" font-size="15" font-weight="bold">{row}</text>\n
        """)
    }

    stacked.push("""
      <g transform="translate(0 {px(top)})">
      <line x1="24" y1="0" x2="{px(width - 24.0)}" y2="0" stroke="#dde2e6"/>
      {title}<g transform="translate(0 {px(baseline)})">{panel.content}</g></g>\n
      """)
    top += baseline + @layout.height + panel.extra_height
  }

  faint_bars: List<Html> = @frame.bars.map(bar => @bar(bar, faint, 0.8))
  """
    <svg xmlns="http://www.w3.org/2000/svg" width="{px(width)}" height="{px(top)}" viewBox="0 0 {px(width)} {px(top)}" font-family="sans-serif" fill="{ink}">
    <defs><g id="bars">{faint_bars}</g><g id="joints">{@joints()}</g></defs>
    <rect width="{px(width)}" height="{px(top)}" fill="white"/>
    <text x="24" y="40" font-size="18" font-weight="bold">{verdict}</text>
    {stacked}</svg>\n
    """
}

fn Canvas.bars_by_role(self, findings: Findings) -> Html {
  // Bars may run along each other, so the thicker kind goes underneath.
  var bars = List<PaintedBar>()
  for stroke in [Stroke.critical, Stroke.redundant] {
    for index, bar in @frame.bars {
      if stroke_for(findings.roles[index]) == stroke { bars.push(stroke.paint(bar)) }
    }
  }

  for bar in findings.suggestions { bars.push(Stroke.suggested.paint(bar)) }

  legend = key([:critical, :redundant, :suggested], Pixel { x: width - 400.0, y: -5.0 }, 130.0)
  "{@colored_frame(bars, Map())}{legend}"
}

// Draws bars whose colors tell their roles or forces, so that no support or dot hides one. Where
// their spots crowd each other, a critical bar's or a large force's is on top.
fn Canvas.colored_frame(self, bars: [PaintedBar], shown: Arrows) -> Html {
  hidden = bars.filter(each => not @shows_between_dots(each)).sorted_by(each => each.weight)
  spots: List<Html> = hidden.map(each => @spot(each))
  under_dots: Html = "<use href='#supports'/>{@lines(bars)}{shown.map((_, arrow) => arrow.mark())}"
  "{under_dots}<use href='#dots'/>{@names.beside(shown)}{spots}"
}

// Whether enough of a bar to notice is clear of every joint's dot, and isn't a gap between dashes.
fn Canvas.shows_between_dots(self, painted: PaintedBar) -> Bool {
  (length, enough) = (@layout.length(painted.bar), max(2.0 * @layout.pen(), 2.0))
  if length < enough { return false }

  // Each stretch that doesn't show is a pair of distances from the bar's start.
  var blanks = List<(F64, F64)>()
  start = @layout.joints[painted.bar.from]
  run = @layout.joints[painted.bar.to].minus(start)
  forward = Pixel { x: run.x / length, y: run.y / length }
  (radius, half_width) =
    (@layout.joint_radius() + @layout.rim() / 2.0, painted.weight * @layout.pen() / 2.0)
  for joint in @layout.joints {
    offset = joint.minus(start)
    aside = max(offset.dot(forward.turned()).abs() - half_width, 0.0)
    if aside >= radius { continue }

    (along, reach) = (offset.dot(forward), (radius * radius - aside * aside).sqrt())
    if along - reach < length { blanks.push((along - reach, along + reach)) }
  }

  var gap = dash_length
  while painted.is_dashed and gap < length {
    blanks.push((gap, gap + dash_gap))
    gap += dash_gap + dash_length
  }

  var clear_from = 0.0
  for (from, to) in blanks.sorted_by(blank => blank.0) {
    if from - clear_from >= enough { return true }
    clear_from = max(clear_from, to)
  }

  false  // The bar ends under its own joint's dot.
}

// Stands in for a bar that doesn't show.
fn Canvas.spot(self, painted: PaintedBar) -> Html {
  (from, to) = (@layout.joints[painted.bar.from], @layout.joints[painted.bar.to])
  middle = from.plus(to.minus(from), 0.5)
  circle(middle, max(@layout.pen(), 1.2), @layout.rim(), painted.color, fill: painted.color)
}

// Returns a row of samples, `spacing` apart. `left` is where the first one starts.
fn key(strokes: [Stroke], left: Pixel, spacing: F64) -> List<Html> {
  var marks = List<Html>()
  for index, stroke in strokes {
    start = Pixel { x: left.x + spacing * F64(index), y: left.y }
    end = Pixel { x: start.x + 34.0, y: start.y }
    marks.push(line(start, end, stroke.color, 3.0 * stroke.weight, stroke.is_dashed))
    marks.push(key_label(end, stroke.label))
  }

  marks
}

// `end` is where the label's sample ends.
fn key_label(end: Pixel, label: Str) -> Html {
  "<text x='{px(end.x + 8.0)}' y='{(end.y + 5.0).round()}' font-size='13'>{label}</text>"
}

fn Canvas.clusters(self, findings: Findings) -> Html {
  var bars = List<PaintedBar>(), rings = List<Html>()
  var colors_at = List.filled(@frame.joints.size, List<Text>())
  for index, cluster in findings.clusters {
    taken = cluster.joints.flat_map(joint => colors_at[joint])
    color = if cluster.is_still { ink } else { cluster_color(index, taken) }
    for joint in cluster.joints { colors_at[joint].push_unique(color) }

    weight = if cluster.is_lone_bar() { 0.6 } else { 1.6 }
    for bar in cluster.bars {
      bars.push(PaintedBar { bar: @frame.bars[bar], color, weight })
    }

    // No bar shows that these belong. A joint's rings are nested, since it may need several.
    for joint in joints_without_bars(@frame, cluster) {
      rings.push(@ring(joint, color, colors_at[joint].size))
    }
  }

  "{@lines(@layered(bars))}{rings}<use href='#joints'/>"
}

// Bars may run along each other, so the thicker and then the longer ones go underneath.
fn Canvas.layered(self, take bars: List<PaintedBar>) -> List<PaintedBar> {
  bars.sort_by(each => (-each.weight, -@layout.length(each.bar).round()))
  bars
}

fn joints_without_bars(frame: Frame, cluster: Cluster) -> List<Size> {
  ends = Set.of(cluster.bars.flat_map(bar => [frame.bars[bar].from, frame.bars[bar].to]))
  cluster.joints.filter(joint => not ends.has(joint))
}

fn Canvas.ring(self, joint: Size, color: Str, level: Int) -> Html {
  radius = @layout.joint_radius() + 1.2 * @layout.pen() * F64(level)
  circle(@layout.joints[joint], radius, @layout.pen(), color, fill: "none")
}

// Clusters take the colors in turn. But two of one color that share a joint would look like one
// body, so a color that's `taken` at the cluster's joints is passed over, unless they all are.
fn cluster_color(turn: Int, taken: [Text]) -> Str {
  for skipped in 0..cluster_colors.size {
    color = cluster_colors[(turn + skipped) % cluster_colors.size]
    if not taken.has(color) { return color }
  }

  cluster_colors[turn % cluster_colors.size]
}

fn Canvas.faint_frame(self, shown: Arrows) -> Html {
  joints: Html = "<use href='#supports'/><use href='#dots'/>"
  "<use href='#bars'/>{shown.map((_, arrow) => arrow.mark())}{joints}{@names.beside(shown)}"
}

fn Canvas.load_panel(self, loading: Loading, is_rigid: Bool) -> Panel {
  loads = arrows.for_loads(@frame, @layout)

  // The title may be too long to share its line, so the key goes below the frame.
  var left = Pixel { x: 24.0, y: @layout.height + key_height / 2.0 - 5.0 }
  var marks = List<Html>()
  if loading is :carried(forces) {
    marks.push(@colored_frame(@bars_by_force(forces), loads))
    marks.append(key(Strain.all.map(strain => stroke_under(strain)), left, load_key_spacing))
    left.x += load_key_spacing * F64(Strain.all.size)
  } else {
    marks.push(@faint_frame(loads))
  }

  sample = Arrow.of(@layout, left, Pixel { x: 1.0, y: 0.0 }, 30.0)
  content: Html = "{marks}{sample.mark()}{key_label(sample.tip, "arrows are loads")}"
  Panel { title: report.load_summary(loading, is_rigid), content, extra_height: key_height }
}

fn Canvas.bars_by_force(self, forces: Forces) -> List<PaintedBar> {
  largest = forces.largest(force => force.sign() != 0)
  var bars = List<PaintedBar>()
  for index, force in forces.bars {
    stroke = stroke_under(Strain.of(force))
    share = if force is some(known) and largest is some((_, most)) {
      known.share_of(most)
    } else {
      0.0
    }

    // Widths are drawn to a tenth of a pixel, and bars that look as thick are layered by length.
    tenth = 0.1 / @layout.pen()
    weight = tenth * ((stroke.weight + force_weight * share) / tenth).round()
    bars.push(PaintedBar { ..stroke.paint(@frame.bars[index]), weight })
  }

  @layered(bars)
}

fn Canvas.joints(self) -> Html {
  var symbols = List<Html>(), dots = List<Html>()
  for index, joint in @frame.joints {
    at = @layout.joints[index]
    if joint.support is some(support) { symbols.push(supports.mark(at, support)) }
    dots.push(circle(at, @layout.joint_radius(), @layout.rim()))
  }

  "<g id='supports'>{symbols}</g><g id='dots'>{dots}</g>{@names.definitions()}"
}

fn Stroke.paint(self, bar: Bar) -> PaintedBar {
  PaintedBar { bar, color: @color, weight: @weight, is_dashed: @is_dashed }
}

fn Canvas.lines(self, bars: [PaintedBar]) -> List<Html> {
  bars.map(each => @bar(each.bar, each.color, each.weight, each.is_dashed))
}

fn Canvas.bar(self, bar: Bar, color: Str, weight: F64, is_dashed: Bool = false) -> Html {
  line(@layout.joints[bar.from], @layout.joints[bar.to], color, weight * @layout.pen(), is_dashed)
}
