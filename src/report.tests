import ./analysis
import ./model { Root, Sketch, Statics }
import ./parser
import ./reading { Reading, Shown }
import ./samples { Loads, Placement, Sample }

fn report_on(input: Str) -> Text {
  frame = parser.parse(input)
  text(frame, analysis.analyze(frame))
}

test "a motion is shown as arrows and exact fractions" {
  linkage = """
    joint A 0 0\njoint B 6 0\njoint top 4 3\njoint D 0 3
    bar A D\nbar D top\nbar top B\npin A\npin B
    """
  expect report_on(linkage) == """
    Wobbles: it has 1 independent motion.
    4 joints, 3 bars, 2 supports

    Motion 1 changes its shape:
      top ↗ (1, 2/3)
      D   → (1, 0)

    Suggested bars (each removes one motion):
      bar A top

    Rigid clusters:
      held still: A, B
      bars on their own: A-D, D-top, top-B

    Critical bars (losing any one would loosen the frame):
      A-D, D-top, top-B

    Redundant bars: none\n
    """
}

test "a long list is wrapped" {
  names = List.filled_by(12, index => "joint{index}")
  expect list_lines("held still: ", names).lines() == [
    "  held still: joint0, joint1, joint2, joint3, joint4, joint5, joint6, joint7,",
    "    joint8, joint9, joint10, joint11",
  ]
}

const triangle = "joint A 0 0\njoint B 4 0\njoint C 2 3\nbar A B\nbar B C\nbar C A\n"

test "a frame with no supports is judged by its shape" {
  expect report_on(triangle).starts_with("Rigid: it keeps its shape, though it has no supports")
}

test "a frame on one pin turns as a whole" {
  expect report_on(triangle + "pin A").contains("""
    Motion 1 moves the whole frame:
      B ↑ (0, 1)
      C ↖ (-3/4, 1/2)
    """)
}

test "a flex leaves the largest cluster where it is" {
  expect report_on("joint tip 7 3\nbar C tip\n" + triangle)
    .contains("Motion 1 changes its shape:\n  tip ↑ (0, 1)\n\n")
}

test "joints that move as one body with no bar between them aren't listed as a cluster" {
  rollers = """
    joint A 0 0\njoint B 1 1\njoint C 3 3\njoint D 2 2
    roller A 0 1\nroller B 0 1\nroller C 0 1\nroller D 1 0
    bar A D\nbar B D\nbar C D
    """
  expect report_on(rollers).contains("  A ↑ (0, 1)\n  B ↑ (0, 1)\n  C ↑ (0, 1)\n  D → (1, 0)\n")
  expect report_on(rollers).contains("Rigid clusters:\n  bars on their own: A-D, B-D, C-D\n\n")
}

test "redundant bars are listed, with how many can go" {
  expect report_on(triangle + "pin A\npin B").ends_with("""
    Critical bars (losing any one would loosen the frame):
      B-C, C-A

    Redundant bars (losing any one would not):
      A-B
    Only one of them can go.\n
    """)
  expect report_on(triangle + "pin A\npin B\npin C").ends_with("""
    Critical bars: none

    Redundant bars (losing any one would not):
      A-B, B-C, C-A
    At most 3 can go together, such as:
      A-B, B-C, C-A\n
    """)
}

test "it says why when no bar would help" {
  flat = triangle.replace("C 2 3", "C 2 0")
  expect report_on(flat)
    .contains("\n\nNo bar can remove 1 motion, as all the joints are on one line.\n\n")
  expect report_on(triangle + "roller A 1 0")
    .contains("\n\nOnly more support can remove 2 motions of the whole frame.\n\n")
}

test "the printed report agrees with the model" (sample: Sample) {
  (frame, sketch) = sample.build(each(Placement.all))
  check_report(frame, sketch)
}

test "the printed report agrees with the model on larger frames" {
  set_time_limit(120s)
  (frame, sketch) = samples.larger(each(25..50))
  check_report(frame, sketch)
}

const cutting_warning: Text =
  "The frame wobbles, so losing any of these may still let it move further."

fn check_report(frame: Frame, sketch: Sketch) {
  findings = analysis.analyze(frame)
  said = Reading.of(text(frame, findings))
  count = sketch.motion_count()
  critical = sketch.keeping(lost => sketch.keeping(bar => bar != lost).motion_count() > count).bars
  expect said.bars_under("Critical bars") == critical
  expect said.bars_under("Redundant bars") == sketch.bars.filter(bar => not critical.has(bar))

  // Taking out the bars that are given as an example mustn't loosen the frame.
  spare_count = sketch.bars.size - (sketch.keeping(_ => false).motion_count() - count)
  spare = said.bars_under("At most")
  expect spare.size == if spare_count > 1 { spare_count } else { 0 }
  expect sketch.without(spare).motion_count() == count

  braced = Sketch { ..sketch, bars: sketch.bars + said.suggestions() }
  expect braced.motion_count() == count - said.suggestions().size
  expect braced.helpful_bars().is_empty()

  wobbles = count > if sketch.blocked.is_empty() { sketch.drift_count() } else { 0 }
  expect said.paragraphs.map(each => each.heading)
    == motion_headings(sketch, braced)
      + [if findings.clusters.is_empty() { "Rigid clusters: none" } else { "Rigid clusters:" }]
      + bar_headings(critical.size, spare_count)
      + if wobbles and spare_count > 0 { [cutting_warning] } else { [] }
  check_motions(said.motions(), sketch)
  check_clusters(said, findings.clusters, sketch)
}

// What the report should say about the motions, apart from the lists.
fn motion_headings(sketch: Sketch, braced: Sketch) -> List<Text> {
  flexes = sketch.motion_count() - sketch.drift_count()
  unbraced = braced.motion_count() - sketch.drift_count()
  supports = Set.of(sketch.blocked.map(blocked => blocked.0)).size
  drifts = if supports > 0 { sketch.drift_count() } else { 0 }

  var lines = List<Text>()
  lines.push(
    if flexes + drifts > 0 {
      "Wobbles: it has {counted(flexes + drifts, "independent motion")}."
    } else if supports > 0 {
      "Rigid: no joint can move."
    } else {
      "Rigid: it keeps its shape, though it has no supports to keep it in place."
    }
  )

  parts = [(sketch.joints.size, "joint"), (sketch.bars.size, "bar"), (supports, "support")]
  lines.push(parts.map(((count, noun)) => counted(count, noun)).join(", "))
  for number in 1..=flexes { lines.push("Motion {number} changes its shape:") }
  for number in 1..=drifts {
    lines.push("Motion {flexes + number} moves the whole frame:")
  }

  if unbraced < flexes { lines.push("Suggested bars (each removes one motion):") }
  if unbraced > 0 {
    expect sketch.is_on_one_line()
    lines.push(
      "No bar can remove {counted(unbraced, "motion")}, as all the joints are on one line."
    )
  }

  if drifts > 0 {
    lines.push("Only more support can remove {counted(drifts, "motion")} of the whole frame.")
  }

  lines
}

fn bar_headings(critical_count: Int, spare_count: Int) -> List<Text> {
  critical = if critical_count == 0 {
    "Critical bars: none"
  } else {
    "Critical bars (losing any one would loosen the frame):"
  }

  redundant = "Redundant bars (losing any one would not):"
  match spare_count {
    0 => [critical, "Redundant bars: none"]
    1 => [critical, redundant, "Only one of them can go."]
    else => [critical, redundant, "At most {spare_count} can go together, such as:"]
  }
}

fn counted(count: Int, noun: Str) -> Text { "{count} {noun}{if count == 1 { "" } else { "s" }}" }

fn check_motions(motions: [Shown], sketch: Sketch) {
  rows = motions.map(motion => motion.row(sketch.joints.size))
  expect rows.all(row => sketch.allows(row))
  expect model.rank(rows) == rows.size

  bodies = sketch.body_motions()
  for index, motion in motions {
    is_drift = model.rank(bodies + [rows[index]]) == model.rank(bodies)
    expect motion.title.ends_with("moves the whole frame") == is_drift
    check_form(motion)
  }
}

// Each joint that moves is listed once, in order, and the fractions are as NOTES.md says.
fn check_form(motion: Shown) {
  joints = motion.velocities.map(each => each.joint)
  expect joints == Set.of(joints).keys().sorted()
  expect motion.velocities.all(
    each => each.arrow == arrow_for(each.x.top.sign(), each.y.top.sign())
  )

  parts = motion.fractions()
  expect parts.all(each => each.top.magnitude.gcd(each.bottom.magnitude).to_u64() == 1)
  expect parts.map(each => each.top.abs().compare(each.bottom)).max() == 0
  expect parts.map(each => each.top.sign()).first_where(sign => sign != 0) == 1
}

table arrow_for(x: Int, y: Int) -> Str {
  0  | 1  => "↑"
  1  | 1  => "↗"
  1  | 0  => "→"
  1  | -1 => "↘"
  0  | -1 => "↓"
  -1 | -1 => "↙"
  -1 | 0  => "←"
  -1 | 1  => "↖"
  _  | _  => "no arrow"
}

// The clusters themselves are compared with the model in analysis.tests.
fn check_clusters(said: Reading, clusters: [Cluster], sketch: Sketch) {
  var still = List<List<Int>>(), bodies = List<List<Int>>(), lone_bars = List<(Int, Int)>()
  for cluster in clusters {
    joints = cluster.joints.map(joint => Int(joint))
    if cluster.is_still {
      still.push(joints)
    } else if joints.size > 2 {
      bodies.push(joints)
    } else {
      lone_bars.push(sketch.bars[cluster.bars[0]])
    }
  }

  expect said.clusters("held still") == still
  expect said.clusters("moving as one") == bodies
  expect said.lone_bars() == lone_bars
}

test "loads add a last section, which agrees with the model" (sample: Sample, loads: Loads) {
  (frame, sketch) = sample.build(each(Placement.all))
  check_load_section(frame, sketch, loads.on(sketch))
}

test "the section on loads agrees with the model on larger frames" {
  seed = each(25..50)
  (frame, sketch) = samples.larger(seed)
  check_load_section(frame, sketch, Loads.seeded(seed).on(sketch))
}

fn check_load_section(frame: Frame, sketch: Sketch, loads: model.Row) {
  unloaded = text(frame, analysis.analyze(frame))
  loaded = samples.loaded(frame, loads)
  whole = text(loaded, analysis.analyze(loaded))
  section = whole.strip_prefix("{unloaded}\n") else panic("the loads changed another section")

  if sketch.is_pushed_away(loads) {
    expect section == "Loads aren't carried: they don't balance, and there are no supports.\n"
  } else if not sketch.can_balance(loads) {
    var driven = List<Text>()
    for index, motion in Reading.of(unloaded).motions() {
      if not model.dot(motion.row(sketch.joints.size), loads).is_zero() {
        driven.push("{index + 1}")
      }
    }

    expect section.replace(",\n  ", ", ")
      == "Loads aren't carried. They drive these motions:\n  {driven.join(", ")}\n"
  } else {
    is_rigid = unloaded.starts_with("Rigid")
    warning = if is_rigid { "" } else { ", but the least change in them may move the frame" }
    forces = sketch.forces(loads) else panic("the model found no balance")
    expect section == "Loads are carried{warning}.\n{force_lines(sketch, forces).join("\n")}\n"
  }
}

fn force_lines(sketch: Sketch, forces: Statics) -> List<Text> {
  names: List<Text> = sketch.bars.map(((a, b)) => "J{a}-J{b}")
  var lines: List<Text> = [if names.is_empty() { "Bar forces: none" } else { "Bar forces:" }]
  for index, force in forces.bars {
    words: Text = match force {
      none => "indeterminate"
      some(root) if root.sign == 0 => "no force"
      some(root) => "{if root.sign > 0 { "tension" } else { "compression" }} {root.rounded()}"
    }

    lines.push("  {padded(names[index], names)} {words}")
  }

  for (sign, word) in [(1, "tension"), (-1, "compression")] {
    roots = forces.bars.filter_map(force => force).filter(root => root.sign == sign)
    largest = roots.first_where(root => not roots.any(other => other.is_larger(root))) else continue
    bar = forces.bars.find_where(force => force == largest) else panic("it's one of them")
    lines.push("Largest known {word}: {largest.rounded()} in {names[bar]}")
  }

  joints: List<Text> = forces.supports.map(each => "J{each.0}")
  lines.push(if joints.is_empty() { "Support forces: none" } else { "Support forces:" })
  for (joint, x, y) in forces.supports {
    lines.push("  {padded("J{joint}", joints)} ({signed(x)}, {signed(y)})")
  }

  lines
}

fn padded(name: Str, names: [Text]) -> Text {
  name.pad_end(names.map(each => each.size).max() else 0)
}

fn signed(force: Root?) -> Text {
  root = force else return "?"
  if root.sign == 0 { "0" } else { "{if root.sign < 0 { "-" } else { "" }}{root.rounded()}" }
}

test "a load of 0 is carried, even by a lone joint" {
  expect report_on("joint A 0 0\nload A 0 0")
    .ends_with("\n\nLoads are carried.\nBar forces: none\nSupport forces: none\n")
}

test "the largest force is the exact one, though an earlier one is rounded to the same" {
  hangers = """
    joint A 0 0\njoint B 1 0\njoint 橋 0 -1\njoint D 2 -1000\npin A\npin B\nroller D 0 1
    bar A 橋\nbar B D\nload 橋 0 -1\nload D 0 -1
    """
  expect report_on(hangers).ends_with("""
    Bar forces:
      A-橋 tension 1.000
      B-D  tension 1.000
    Largest known tension: 1.000 in B-D
    Support forces:
      A (0, 1.000)
      B (-0.001, 1.000)
      D (0.001, 0)\n
    """)
}

test "a long list of driven motions is wrapped" {
  joints =
    List.filled_by(25, joint => "joint J{joint} {joint} 0\nroller J{joint} 0 1\nload J{joint} 0 1")
  expect report_on(joints.join("\n")).ends_with("""
    They drive these motions:
      1, 2, 3, 4, 5, 6, 7, 8, 9, 10, 11, 12, 13, 14, 15, 16, 17, 18, 19, 20, 21,
      22, 23, 24, 25\n
    """)
}

test "trimming changes only the end of its section, which agrees with the model" (
  sample: Sample,
  loads: Loads?,
) {
  (bare, sketch) = sample.build(each(Placement.all))
  frame = if loads is some(given) { samples.loaded(bare, given.on(sketch)) } else { bare }
  plain = text(frame, analysis.analyze(frame))
  var sections: List<Text> = plain.split_text("\n\n").map(it => "{it}")
  for edit section in sections {
    if not section.starts_with("Redundant bars (") { continue }

    lines = section.lines()
    end = lines.find_where(line => line.contains(" can go")) else panic("it says how many can go")
    count = lines[end].replace(", such as:", ".")
    var ending: Text = "{count} To save the most length, take out:{trim_rows(sketch)}"
    if plain.starts_with("Wobbles") { ending.add("\n{cutting_warning}") }
    section = "{lines[..end].join("\n")}\n{ending}{if loads is none { "\n" } else { "" }}"
  }

  expect text(frame, analysis.analyze(frame, should_trim: true)) == sections.join("\n\n")
}

fn trim_rows(sketch: Sketch) -> Text {
  taken = sketch.trimmed()
  names: List<Text> = taken.map(bar => "J{sketch.bars[bar].0}-J{sketch.bars[bar].1}")
  var rows = ""
  for index, bar in taken {
    rows.add("\n  {padded(names[index], names)} {sketch.length(bar).rounded()}")
  }

  rows
}

test "the bars to take out are padded to the widest name among them, as it's displayed" {
  frame = parser.parse("""
    joint 橋 0 0\njoint B 1 1\njoint Top 0 1\njoint unlisted 5 5\npin 橋\npin B\npin Top
    bar 橋 B\nbar B Top\nbar B unlisted
    """)
  expect text(frame, analysis.analyze(frame, should_trim: true))
    .ends_with("take out:\n  橋-B  1.414\n  B-Top 1.000\n{cutting_warning}\n")
}
