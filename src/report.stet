// Words the findings for a terminal.
import big { Integer }
import unicode
import unicode/wrapping
import ./analysis { Findings, Role }
import ./clusters { Cluster }
import ./fixed_forces { Forces, Strain }
import ./force { Force }
import ./frame { Bar, Frame, Point }
import ./load_verdict { LoadVerdict }
import ./motion { Motion }
import ./rounding
import ./vector

const list_width = 76.0

// Sections are set apart by a blank line.
pub fn text(frame: Frame, findings: Findings) -> Text {
  var sections: List<Text> = ["{verdict(findings)}\n{inventory(frame)}\n"]
  for wobble in wobbles(findings) {
    sections.push("{wobble.title}:\n{velocity_table(frame, wobble.motion)}")
  }

  if not findings.is_rigid() { sections.push(remedy_section(frame, findings)) }
  sections.push(cluster_section(frame, findings.clusters))
  sections.push(critical_section(frame, findings.roles))
  sections.push(redundant_section(frame, findings))
  if findings.load_verdict is some(judged) {
    sections.push(load_section(frame, judged, findings.is_rigid()))
  }

  sections.join("\n")
}

pub fn verdict(findings: Findings) -> Text {
  if not findings.is_rigid() {
    count = findings.wobble_count().with_noun("independent motion", "independent motions")
    "Wobbles: it has {count}."
  } else if findings.is_supported {
    "Rigid: no joint can move."
  } else {
    "Rigid: it keeps its shape, though it has no supports to keep it in place."
  }
}

pub data Wobble { title: Text, motion: read Motion }

// Numbers the motions that count against the frame.
pub fn wobbles(findings: Findings) -> List<Wobble> {
  var all = List<Wobble>()
  for motion in findings.flexes {
    all.push(Wobble { title: "Motion {all.size + 1} changes its shape", motion })
  }

  for motion in findings.unwanted_drifts() {
    all.push(Wobble { title: "Motion {all.size + 1} moves the whole frame", motion })
  }

  all
}

fn inventory(frame: Frame) -> Text {
  joints = frame.joints.size.with_noun("joint", "joints")
  bars = frame.bars.size.with_noun("bar", "bars")
  "{joints}, {bars}, {frame.support_count().with_noun("support", "supports")}"
}

// Lists the joints that move, with their velocities.
fn velocity_table(frame: Frame, motion: Motion) -> Text {
  unit = motion.unit()
  padded_lines(motion.moving_joints().map(joint => {
    velocity = motion.velocity(joint)
    exact = "({fraction(velocity.x, unit)}, {fraction(velocity.y, unit)})"
    Row { name: frame.joints[joint].name, value: "{arrow(velocity, unit)} {exact}" }
  }))
}

data Row { name: Text, value: Text }

// Pads the names, so that the values line up.
fn padded_lines(rows: [Row]) -> Text {
  name_width = rows.map(row => unicode.display_width(row.name)).max() else return ""
  var lines = ""
  for row in rows {
    padding = " ".repeat(name_width - unicode.display_width(row.name))
    lines.add("  {row.name}{padding} {row.value}\n")
  }

  lines
}

fn fraction(numerator: Integer, denominator: Integer) -> Text {
  (top, bottom) = vector.lowest_terms(numerator, denominator)
  if bottom.to_int() == 1 { "{top}" } else { "{top}/{bottom}" }
}

// An arrow is level or upright only if the velocity is exactly so.
fn arrow(velocity: Point, unit: Integer) -> Str {
  rows = [["↙", "↓", "↘"], ["←", "·", "→"], ["↖", "↑", "↗"]]
  rows[velocity.y.sign() * unit.sign() + 1][velocity.x.sign() * unit.sign() + 1]
}

// The bars are written as the input has them, so that they can be pasted into it.
fn remedy_section(frame: Frame, findings: Findings) -> Text {
  var section = ""
  if not findings.suggestions.is_empty() {
    section.add("Suggested bars (each removes one motion):\n")
    for bar in findings.suggestions {
      section.add("  bar {frame.joints[bar.from].name} {frame.joints[bar.to].name}\n")
    }
  }

  unbraced = findings.flexes.size - findings.suggestions.size
  if unbraced > 0 {
    section.add("No bar can remove {motion_count(unbraced)}, as all the joints are on one line.\n")
  }

  drifts = findings.unwanted_drifts().size
  if drifts > 0 {
    section.add("Only more support can remove {motion_count(drifts)} of the whole frame.\n")
  }

  section
}

fn motion_count(count: Int) -> Text { count.with_noun("motion", "motions") }

fn cluster_section(frame: Frame, clusters: [Cluster]) -> Text {
  if clusters.is_empty() { return "Rigid clusters: none\n" }

  var section = "Rigid clusters:\n", lone_bars = List<Text>()
  for cluster in clusters {
    if cluster.is_lone_bar() {
      lone_bars.push(frame.bar_name(frame.bars[cluster.bars[0]]))
    } else {
      label = if cluster.is_still { "held still: " } else { "moving as one: " }
      section.add(list_lines(label, cluster.joints.map(joint => frame.joints[joint].name)))
    }
  }

  if not lone_bars.is_empty() { section.add(list_lines("bars on their own: ", lone_bars)) }
  section
}

fn critical_section(frame: Frame, roles: [Role]) -> Text {
  critical = bar_names(frame, roles, role => role is :critical)
  if critical.is_empty() { return "Critical bars: none\n" }

  "Critical bars (losing any one would loosen the frame):\n{list_lines("", critical)}"
}

fn redundant_section(frame: Frame, findings: Findings) -> Text {
  redundant = bar_names(frame, findings.roles, role => role is not :critical)
  if redundant.is_empty() { return "Redundant bars: none\n" }

  var section: Text = "Redundant bars (losing any one would not):\n{list_lines("", redundant)}"
  section.add(match findings.trim {
    some(bars) => trim_lines(frame, bars)
    none => spare_lines(frame, findings.roles)
  })

  // A bar that stops no first-order motion may be all that keeps one from going far.
  if not findings.is_rigid() {
    section.add("The frame wobbles, so losing any of these may still let it move further.\n")
  }

  section
}

fn spare_lines(frame: Frame, roles: [Role]) -> Text {
  spare = bar_names(frame, roles, role => role is :spare)
  count = how_many_can_go(spare.size)
  if spare.size == 1 { "{count}.\n" } else { "{count}, such as:\n{list_lines("", spare)}" }
}

fn trim_lines(frame: Frame, bars: [Size]) -> Text {
  rows = bars.map(index => Row {
    name: frame.bar_name(frame.bars[index]),
    value: length_text(frame, frame.bars[index]),
  })

  "{how_many_can_go(bars.size)}. To save the most length, take out:\n{padded_lines(rows)}"
}

fn how_many_can_go(count: Int) -> Text {
  if count == 1 { "Only one of them can go" } else { "At most {count} can go together" }
}

fn length_text(frame: Frame, bar: Bar) -> Text {
  rounding.root_text(frame.step(bar.from, bar.to).squared_length(), Integer.from_int(1))
}

fn bar_names(frame: Frame, roles: [Role], is_wanted: fn(Role) -> Bool) -> List<Text> {
  var names = List<Text>()
  for index, bar in frame.bars {
    if is_wanted(roles[index]) { names.push(frame.bar_name(bar)) }
  }

  names
}

// Returns all that's said of the loads, short of the forces, in one line.
pub fn load_summary(judged: LoadVerdict, is_rigid: Bool) -> Text {
  start = load_heading(judged, is_rigid)
  if judged is :drives(motions) { "{start} {motion_numbers(motions).join(", ")}" } else { start }
}

fn motion_numbers(motions: [Size]) -> List<Text> { motions.map(index => "{index + 1}") }

fn load_heading(judged: LoadVerdict, is_rigid: Bool) -> Text {
  match judged {
    :carried(_) if is_rigid => "Loads are carried."
    :carried(_) => "Loads are carried, but the least change in them may move the frame."
    :drives(_) => "Loads aren't carried. They drive these motions:"
    :unbalanced => "Loads aren't carried: they don't balance, and there are no supports."
  }
}

fn load_section(frame: Frame, judged: LoadVerdict, is_rigid: Bool) -> Text {
  details = match judged {
    :carried(forces) => force_lists(frame, forces)
    :drives(motions) => list_lines("", motion_numbers(motions))
    :unbalanced => ""
  }

  "{load_heading(judged, is_rigid)}\n{details}"
}

fn force_lists(frame: Frame, forces: Forces) -> Text {
  bars = List.filled_by(frame.bars.size, index => Row {
    name: frame.bar_name(frame.bars[index]),
    value: bar_force(forces.bars[index]),
  })

  supports = forces.supports.map(reaction => Row {
    name: frame.joints[reaction.joint].name,
    value: "({support_force(reaction.x)}, {support_force(reaction.y)})",
  })

  var lists = force_list("Bar forces", bars)
  for strain in [Strain.tension, Strain.compression] {
    (index, force) = forces.largest(each => Strain.of(each) == strain) else continue
    lists.add("Largest known {strain.label}: {force.size_text()} in {bars[index].name}\n")
  }

  lists + force_list("Support forces", supports)
}

fn force_list(heading: Str, rows: [Row]) -> Text {
  if rows.is_empty() { "{heading}: none\n" } else { "{heading}:\n{padded_lines(rows)}" }
}

fn bar_force(force: Force?) -> Text {
  label = Strain.of(force).label
  if force is some(known) and known.sign() != 0 { "{label} {known.size_text()}" } else { label }
}

fn support_force(force: Force?) -> Text { force?.signed_text() else "?" }

// Returns an indented list, wrapped to fit a terminal.
fn list_lines(label: Str, items: [Text]) -> Text {
  lines = wrapping.at_spaces(
    label + items.join(", "),
    list_width,
    line => F64(unicode.display_width(line)),
  )
  "  {lines.join(if label.is_empty() { "\n  " } else { "\n    " })}\n"
}
