// Draws the findings as an SVG picture, with one panel for the bars, one for the rigid clusters,
// one for each motion and one for any loads.
import markup
import unicode
import unicode/wrapping
import ./analysis { Findings, Role }
import ./clusters { Cluster }
import ./frame { Bar, Frame }
import ./drawing/layout { Area, Layout, Pixel, width }
import ./loading { Loading }
import ./drawing/arrows { Arrow, Arrows }
import ./drawing/shapes { circle, dash_gap, dash_length, ink, line, px }
import ./drawing/supports
import ./report
import ./statics { Forces, Strain }

const header_height = 64.0
const title_height = 24.0
const title_columns = 80.0  // This many bold digits fit across the page.
const key_height = 24.0
const load_key_spacing = 160.0
const min_bar_for_names = 30.0
const name_size = 13.0
const digit_width = 9.0
const name_spacing = 4.0  // Names that are any closer would read as one.
const name_height = 17.0  // This has room for accents and tails.
const name_gap = 15.0
const faint = "#aab4bd"
const cluster_colors = ["#0072b2", "#e69f00", "#009e73", "#cc79a7", "#56b4e9", "#d55e00"]

// The largest known force adds this to its bar's weight, and the others add their share of it.
const force_weight = 2.0

table Stroke    | label: Str      | color: Str | weight: F64 | is_dashed: Bool {
  critical      | "critical"      | "#b8322a"  | 1.3         | false
  redundant     | "redundant"     | "#3f7fb5"  | 0.8         | false
  suggested     | "suggested"     | "#13934f"  | 1.1         | true
  tension       | "tension"       | "#0072b2"  | 0.8         | false
  compression   | "compression"   | "#e69f00"  | 0.8         | false
  no_force      | "no force"      | "#aab4bd"  | 0.5         | false
  indeterminate | "indeterminate" | "#8a4fbf"  | 0.6         | true
}

table stroke_for(role: Role) -> Stroke {
  :critical            => :critical
  :redundant or :spare => :redundant
}

table stroke_under(strain: Strain) -> Stroke {
  :tension       => :tension
  :compression   => :compression
  :no_force      => :no_force
  :indeterminate => :indeterminate
}

table Anchor | share_on_left: F64 {
  start      | 0.0
  middle     | 0.5
  end        | 1.0
}

// `names` has those that there's room for, in their joints' order.
type Canvas { frame: read Frame, layout: Layout, names: List<Name> }
data Panel { title: Text, content: Html, extra_height: F64 = 0.0 }
data PaintedBar { bar: Bar, color: Text, weight: F64, is_dashed: Bool = false }

// `crowded` has the directions of the joint's bars and support.
data Name { joint: Size, usual: Label, crowded: List<Pixel> }

// A name at one place. `at` is halfway up its letters.
data Label { text: Text, at: Pixel, anchor: Anchor, area: Area }

pub fn svg(frame: Frame, findings: Findings) -> Text {
  places = Layout.of(frame)
  canvas = Canvas { frame, names: place_names(frame, places), layout: places }
  var panels: List<Panel> = [
    Panel { title: "Bars", content: canvas.bars_by_role(findings) },
    Panel { title: "Rigid clusters (black is held still)", content: canvas.clusters(findings) },
  ]
  for wobble in report.wobbles(findings) {
    content = canvas.faint_frame(arrows.for_motion(wobble.motion, canvas.layout))
    panels.push(Panel { title: wobble.title, content })
  }

  if findings.loading is some(loading) {
    panels.push(canvas.load_panel(loading, findings.is_rigid()))
  }

  canvas.page(report.verdict(findings), panels).xml()
}

// The faint bars and the joints are defined once, since there may be a great many panels.
fn Canvas.page(self, verdict: Str, panels: [Panel]) -> Html {
  var stacked = List<Html>(), top = header_height
  for panel in panels {
    var title = List<Html>(), baseline = 0.0
    for row in wrapping.at_spaces(panel.title, title_columns, text => F64(text.size)) {
      baseline += title_height
      title.push("""
        <text x="24" y="{px(baseline)}" font-size="15" font-weight="bold">{row}</text>\n
        """)
    }

    stacked.push("""
      <g transform="translate(0 {px(top)})">
      <line x1="24" y1="0" x2="{px(width - 24.0)}" y2="0" stroke="#dde2e6"/>
      {title}<g transform="translate(0 {px(baseline)})">{panel.content}</g></g>\n
      """)
    top += baseline + @layout.height + panel.extra_height
  }

  faint_bars: List<Html> = @frame.bars.map(bar => @bar(bar, faint, 0.8))
  """
    <svg xmlns="http://www.w3.org/2000/svg" width="{px(width)}" height="{px(top)}" viewBox="0 0 {px(width)} {px(top)}" font-family="sans-serif" fill="{ink}">
    <defs><g id="bars">{faint_bars}</g><g id="joints">{@joints()}</g></defs>
    <rect width="{px(width)}" height="{px(top)}" fill="white"/>
    <text x="24" y="40" font-size="18" font-weight="bold">{verdict}</text>
    {stacked}</svg>\n
    """
}

fn Canvas.bars_by_role(self, findings: Findings) -> Html {
  // Bars may run along each other, so the thicker kind goes underneath.
  var bars = List<PaintedBar>()
  for stroke in [Stroke.critical, Stroke.redundant] {
    for index, bar in @frame.bars {
      if stroke_for(findings.roles[index]) == stroke { bars.push(stroke.paint(bar)) }
    }
  }

  for bar in findings.suggestions { bars.push(Stroke.suggested.paint(bar)) }

  legend = key([:critical, :redundant, :suggested], Pixel { x: width - 400.0, y: -5.0 }, 130.0)
  "{@colored_frame(bars, Map())}{legend}"
}

// Draws bars whose colors tell their roles or forces, so that no support or dot hides one. Where
// their spots crowd each other, a critical bar's or a large force's is on top.
fn Canvas.colored_frame(self, bars: [PaintedBar], shown: Arrows) -> Html {
  hidden = bars.filter(each => not @shows_between_dots(each)).sorted_by(each => each.weight)
  spots: List<Html> = hidden.map(each => @spot(each))
  under_dots: Html = "<use href='#supports'/>{@lines(bars)}{shown.map((_, arrow) => arrow.mark())}"
  "{under_dots}<use href='#dots'/>{@names_beside(shown)}{spots}"
}

// Whether enough of a bar to notice is clear of every joint's dot, and isn't a gap between dashes.
fn Canvas.shows_between_dots(self, painted: PaintedBar) -> Bool {
  (length, enough) = (@layout.length(painted.bar), max(2.0 * @layout.pen(), 2.0))
  if length < enough { return false }

  // Each stretch that doesn't show is a pair of distances from the bar's start.
  var blanks = List<(F64, F64)>()
  start = @layout.joints[painted.bar.from]
  run = @layout.joints[painted.bar.to].minus(start)
  forward = Pixel { x: run.x / length, y: run.y / length }
  (radius, half_width) =
    (@layout.joint_radius() + @layout.rim() / 2.0, painted.weight * @layout.pen() / 2.0)
  for joint in @layout.joints {
    offset = joint.minus(start)
    aside = max(offset.dot(forward.turned()).abs() - half_width, 0.0)
    if aside >= radius { continue }

    (along, reach) = (offset.dot(forward), (radius * radius - aside * aside).sqrt())
    if along - reach < length { blanks.push((along - reach, along + reach)) }
  }

  var gap = dash_length
  while painted.is_dashed and gap < length {
    blanks.push((gap, gap + dash_gap))
    gap += dash_gap + dash_length
  }

  var clear_from = 0.0
  for (from, to) in blanks.sorted_by(blank => blank.0) {
    if from - clear_from >= enough { return true }
    clear_from = max(clear_from, to)
  }

  false  // The bar ends under its own joint's dot.
}

// Stands in for a bar that doesn't show.
fn Canvas.spot(self, painted: PaintedBar) -> Html {
  (from, to) = (@layout.joints[painted.bar.from], @layout.joints[painted.bar.to])
  middle = from.plus(to.minus(from), 0.5)
  circle(middle, max(@layout.pen(), 1.2), @layout.rim(), painted.color, fill: painted.color)
}

// Returns a row of samples, `spacing` apart. `left` is where the first one starts.
fn key(strokes: [Stroke], left: Pixel, spacing: F64) -> List<Html> {
  var marks = List<Html>()
  for index, stroke in strokes {
    start = Pixel { x: left.x + spacing * F64(index), y: left.y }
    end = Pixel { x: start.x + 34.0, y: start.y }
    marks.push(line(start, end, stroke.color, 3.0 * stroke.weight, stroke.is_dashed))
    marks.push(key_label(end, stroke.label))
  }

  marks
}

// `end` is where the label's sample ends.
fn key_label(end: Pixel, label: Str) -> Html {
  "<text x='{px(end.x + 8.0)}' y='{(end.y + 5.0).round()}' font-size='13'>{label}</text>"
}

fn Canvas.clusters(self, findings: Findings) -> Html {
  var bars = List<PaintedBar>(), rings = List<Html>()
  var colors_at = List.filled(@frame.joints.size, List<Text>())
  for index, cluster in findings.clusters {
    taken = cluster.joints.flat_map(joint => colors_at[joint])
    color = if cluster.is_still { ink } else { cluster_color(index, taken) }
    for joint in cluster.joints { colors_at[joint].push_unique(color) }

    weight = if cluster.is_lone_bar() { 0.6 } else { 1.6 }
    for bar in cluster.bars {
      bars.push(PaintedBar { bar: @frame.bars[bar], color, weight })
    }

    // No bar shows that these belong. A joint's rings are nested, since it may need several.
    for joint in joints_without_bars(@frame, cluster) {
      rings.push(@ring(joint, color, colors_at[joint].size))
    }
  }

  "{@lines(@layered(bars))}{rings}<use href='#joints'/>"
}

// Bars may run along each other, so the thicker and then the longer ones go underneath.
fn Canvas.layered(self, take bars: List<PaintedBar>) -> List<PaintedBar> {
  bars.sort_by(each => (-each.weight, -@layout.length(each.bar).round()))
  bars
}

fn joints_without_bars(frame: Frame, cluster: Cluster) -> List<Size> {
  ends = Set.of(cluster.bars.flat_map(bar => [frame.bars[bar].from, frame.bars[bar].to]))
  cluster.joints.filter(joint => not ends.has(joint))
}

fn Canvas.ring(self, joint: Size, color: Str, level: Int) -> Html {
  radius = @layout.joint_radius() + 1.2 * @layout.pen() * F64(level)
  circle(@layout.joints[joint], radius, @layout.pen(), color, fill: "none")
}

// Clusters take the colors in turn. But two of one color that share a joint would look like one
// body, so a color that's `taken` at the cluster's joints is passed over, unless they all are.
fn cluster_color(turn: Int, taken: [Text]) -> Str {
  for skipped in 0..cluster_colors.size {
    color = cluster_colors[(turn + skipped) % cluster_colors.size]
    if not taken.has(color) { return color }
  }

  cluster_colors[turn % cluster_colors.size]
}

fn Canvas.faint_frame(self, shown: Arrows) -> Html {
  joints: Html = "<use href='#supports'/><use href='#dots'/>"
  "<use href='#bars'/>{shown.map((_, arrow) => arrow.mark())}{joints}{@names_beside(shown)}"
}

fn Canvas.load_panel(self, loading: Loading, is_rigid: Bool) -> Panel {
  loads = arrows.for_loads(@frame, @layout)

  // The title may be too long to share its line, so the key goes below the frame.
  var left = Pixel { x: 24.0, y: @layout.height + key_height / 2.0 - 5.0 }
  var marks = List<Html>()
  if loading is :carried(forces) {
    marks.push(@colored_frame(@bars_by_force(forces), loads))
    marks.append(key(Strain.all.map(strain => stroke_under(strain)), left, load_key_spacing))
    left.x += load_key_spacing * F64(Strain.all.size)
  } else {
    marks.push(@faint_frame(loads))
  }

  sample = Arrow.of(@layout, left, Pixel { x: 1.0, y: 0.0 }, 30.0)
  content: Html = "{marks}{sample.mark()}{key_label(sample.tip, "arrows are loads")}"
  Panel { title: report.load_summary(loading, is_rigid), content, extra_height: key_height }
}

fn Canvas.bars_by_force(self, forces: Forces) -> List<PaintedBar> {
  largest = forces.largest(force => force.sign() != 0)
  var bars = List<PaintedBar>()
  for index, force in forces.bars {
    stroke = stroke_under(Strain.of(force))
    share = if force is some(known) and largest is some((_, most)) {
      known.share_of(most)
    } else {
      0.0
    }

    // Widths are drawn to a tenth of a pixel, and bars that look as thick are layered by length.
    tenth = 0.1 / @layout.pen()
    weight = tenth * ((stroke.weight + force_weight * share) / tenth).round()
    bars.push(PaintedBar { ..stroke.paint(@frame.bars[index]), weight })
  }

  @layered(bars)
}

// Draws the names. One moves if it's on its own arrow, or if an earlier one has moved onto it.
fn Canvas.names_beside(self, shown: Arrows) -> Html {
  if @names.is_empty() { return "" }

  var areas: List<Area?> = @names.map(name => name.usual.area)
  var moved = List<(Size, Label?)>()
  for index, name in @names {
    arrow = shown.get(name.joint)
    is_ousted = moved.any(((_, label)) => name.usual.crowds(label?.area))
    if not is_ousted and not name.usual.covers(arrow) { continue }

    areas[index] = none
    label = name.moved(@layout.joints[name.joint], arrow, areas, index)
    areas[index] = label?.area
    moved.push((index, label))
  }

  names_with(moved, 0, @names.size)
}

fn Canvas.joints(self) -> Html {
  var symbols = List<Html>(), dots = List<Html>()
  for index, joint in @frame.joints {
    at = @layout.joints[index]
    if joint.support is some(support) { symbols.push(supports.mark(at, support)) }
    dots.push(circle(at, @layout.joint_radius(), @layout.rim()))
  }

  names: Html = if @names.is_empty() { "" } else { @name_group(0, @names.size) }
  "<g id='supports'>{symbols}</g><g id='dots'>{dots}</g>{names}"
}

// The names are grouped in halves, quarters and so on. So a panel that moves a few of them can link
// to all the rest in a few steps, and a picture doesn't grow as its joints times its motions.
fn Canvas.name_group(self, from: Int, to: Int) -> Html {
  middle = (from + to) / 2
  content: Html = if to - from == 1 {
    @names[from].usual.mark()
  } else {
    "{@name_group(from, middle)}{@name_group(middle, to)}"
  }

  "<g id='names-{from}-{to}'>{content}</g>"
}

// Shows one of those groups, with some of its names moved or left out. Those have to be in order.
fn names_with(moved: [(Size, Label?)], from: Int, to: Int) -> Html {
  if moved.is_empty() { return "<use href='#names-{from}-{to}'/>" }
  if to - from == 1 { return moved[0].1?.mark() else "" }

  middle = (from + to) / 2
  split = moved.partition_point(((index, _)) => index < middle)
  "{names_with(moved[..split], from, middle)}{names_with(moved[split..], middle, to)}"
}

// Gives each name the place that it has in a panel with no arrows, or else leaves it out of all.
fn place_names(frame: Frame, places: Layout) -> List<Name> {
  if places.typical_bar < min_bar_for_names { return [] }

  var crowded = List.filled(frame.joints.size, List<Pixel>())
  for bar in frame.bars {
    crowded[bar.from].push(layout.heading(frame.step(bar.from, bar.to)))
    crowded[bar.to].push(layout.heading(frame.step(bar.to, bar.from)))
  }

  var names = List<Name>()
  for index, joint in frame.joints {
    if joint.support is some(support) {
      crowded[index].push(supports.ground_line(support).turned())
    }

    place = places.joints[index]
    choices = layout
      .clearest_headings(crowded[index], way => Label.beside(joint.name, place, way).overflow())
      .map(way => Label.beside(joint.name, place, way))

    // It's better left out than moved to where it would seem to be another joint's.
    usual = choices.first_where(label => {
      not names.any(earlier => label.crowds(earlier.usual.area))
        and (label == choices[0] or label.is_nearest_to(place, places.joints))
    }) else continue

    names.push(Name { joint: index, usual, crowded: crowded[index] })
  }

  names
}

// Returns a place that's clear of the arrow and of the names before this one, whose `index` it is
// in `areas`. If it has to oust a later name, it picks the latest.
fn Name.moved(self, joint: Pixel, arrow: Arrow?, areas: [Area?], index: Size) -> Label? {
  choices = layout
    .clearest_headings(@crowded, way => Label.well_beside(@usual.text, joint, way).overflow())
    .map(way => Label.well_beside(@usual.text, joint, way))
    .filter(label => not label.covers(arrow) and label.clear_count(areas) > index)
  choices.min_by(label => -label.clear_count(areas))
}

// How many of the areas it's clear of, before the first that it isn't.
fn Label.clear_count(self, areas: [Area?]) -> Int {
  areas.find_where(area => @crowds(area)) else areas.size
}

fn Label.beside(text: Str, joint: Pixel, side: Pixel) -> Label {
  (at, anchor, length) = (joint.plus(side, name_gap), anchor_for(side), name_length(text))
  center = Pixel { x: at.x + (0.5 - anchor.share_on_left) * length, y: at.y }
  half = Pixel { x: length / 2.0, y: name_height / 2.0 }
  Label { text, at, anchor, area: Area { center, half } }
}

// At a corner, this is a whole gap above or below the joint, to let a level arrow's head pass.
fn Label.well_beside(text: Str, joint: Pixel, side: Pixel) -> Label {
  Label.beside(text, joint, Pixel { x: side.x, y: side.y.round() })
}

fn anchor_for(side: Pixel) -> Anchor {
  if side.x < -0.3 { :end } else if side.x > 0.3 { :start } else { :middle }
}

// The viewer chooses the font, so this takes each letter to be as wide as it's high. Digits are
// narrower in any font.
fn name_length(text: Str) -> F64 {
  digits = text.bytes.count(byte => byte.is_digit())
  name_size * F64(unicode.display_width(text) - digits) + digit_width * F64(digits)
}

// How far the name could run off the page.
fn Label.overflow(self) -> F64 {
  max(@area.half.x - @area.center.x, 0.0) + max(@area.center.x + @area.half.x - width, 0.0)
}

fn Label.covers(self, arrow: Arrow?) -> Bool {
  arrow is some(own) and @area.meets(own.start, own.tip, own.barb)
}

fn Label.crowds(self, other: Area?) -> Bool {
  other is some(area) and @area.overlaps(area, name_spacing)
}

// Joints that are within a pixel of each other look to be at one place.
fn Label.is_nearest_to(self, joint: Pixel, joints: [Pixel]) -> Bool {
  own = @area.center.distance_to(joint)
  joints.all(other => @area.center.distance_to(other) > own - 1.0)
}

fn Label.mark(self) -> Html {
  """
    <text x="{px(@at.x)}" y="{px(@at.y + 4.5)}" font-size="{name_size}" text-anchor="{@anchor.name}">{@text}</text>\n
    """
}

fn Stroke.paint(self, bar: Bar) -> PaintedBar {
  PaintedBar { bar, color: @color, weight: @weight, is_dashed: @is_dashed }
}

fn Canvas.lines(self, bars: [PaintedBar]) -> List<Html> {
  bars.map(each => @bar(each.bar, each.color, each.weight, each.is_dashed))
}

fn Canvas.bar(self, bar: Bar, color: Str, weight: F64, is_dashed: Bool = false) -> Html {
  line(@layout.joints[bar.from], @layout.joints[bar.to], color, weight * @layout.pen(), is_dashed)
}
