// Tests where the joints' names go.
import ../analysis
import ../parser
import ../reading { Reading }
import ../report
import ../samples { Placement, Sample }
import ./layout { width }
import ./picture { Group, Mark, Picture }
import ./scene { bridge, check_same_joints, drawn, rounding }

type NameLength = Int where 1 <= it <= 30
type ExtraLetters = Int where 0 <= it <= 80

// Names on the page

test "a long name at either end of a bridge is written toward the middle" {
  bridge = "joint west_abutment 0 0\njoint east_abutment 9 0\nbar west_abutment east_abutment"
  names = drawn(bridge).joints.all("text")
  expect names.map(name => name.get("text-anchor")) == ["start", "end"]
}

test "every name is wholly on the page" (sample: Sample, length: NameLength) {
  text = sample.text(each(Placement.all)).replace("J", "W".repeat(length))
  for name in drawn(text).joints.all("text") {
    (low, high) = bounds(name)
    expect low.x > -rounding and high.x < width + rounding
  }
}

fn off_page(name: Mark) -> F64 {
  (low, high) = bounds(name)
  max(-low.x, 0.0) + max(high.x - width, 0.0)
}

// The room that a name may take up: its top left corner, and its bottom right one.
fn bounds(name: Mark) -> (Pixel, Pixel) {
  // W is the widest letter, and takes up to as much room as the font is high. Digits take less.
  height = name.number("font-size")
  size = name.text.bytes.sum(byte => if byte.is_digit() { 9.0 / 13.0 * height } else { height })
  share_on_left = match name.get("text-anchor") {
    "start" => 0.0
    "middle" => 0.5
    else => 1.0
  }

  (left, baseline) = (name.number("x") - share_on_left * size, name.number("y"))
  (
    Pixel { x: left, y: baseline - 0.9 * height },
    Pixel { x: left + size, y: baseline + 0.25 * height },
  )
}

// Names among other names

// A truss of 20 panels, each of which is drawn 38 pixels long.
fn named_truss(bottom: Str, top: Str) -> Text {
  var text = ""
  for i in 0..=20 {
    text.add("joint {bottom}{i} {4000 * i} 0\njoint {top}{i} {4000 * i} 3000\n")
    text.add("bar {bottom}{i} {top}{i}\n")
    if i == 0 { continue }

    text.add("bar {bottom}{i - 1} {bottom}{i}\nbar {top}{i - 1} {top}{i}\n")
    text.add("bar {bottom}{i - 1} {top}{i}\n")
  }

  text
}

test "a truss's long names aren't printed over each other, nor under another joint" {
  names = drawn(named_truss("Bottom", "Top")).joints.all("text")
  check_names_are_apart(names)
  expect names.filter(name => name.text.starts_with("B")).map(name => (name.text, name.get("x")))
    == [0, 3, 6, 9, 12, 15, 18].map(i => ("Bottom{i}", "{70 + 38 * i}.0"))[..]
}

test "the same truss keeps all its short names, each below or above its chord" {
  names = drawn(named_truss("L", "U")).joints.all("text")
  check_names_are_apart(names)
  expect names.size == 42
  expect Set.of(names[2..40].map(name => "{name.text.first_bytes(1)} {name.get("y")}")).keys()
    == ["L 118.0", "U 59.5"]
}

test "it keeps them all beside the arrows of its loads, too" {
  var text = named_truss("L", "U") + "pin L0\nroller L20 1 0\n"
  spacing = each(1, 2, 3, 10)
  for i in 0..=20 by spacing { text.add("load L{i} 0 -1\n") }
  seen = drawn(text)
  names = seen.names(seen.panels[2])
  check_names_are_apart(names)
  expect names.size == 42
}

test "a later name never costs an earlier one its place" (sample: Sample, length: ExtraLetters) {
  text = sample.text(each(Placement.all))
  last = sample.joint_count - 1
  shown = [text, text.replace("J{last}", "{"W".repeat(length)}J{last}")].map(each_text => {
    seen = drawn(each_text)
    seen.names(seen.panels[0]).filter(name => joint_of(name) < last)
  })

  expect shown[0] == shown[1]
}

test "of many joints at one place, the earliest keep their names in every panel" {
  text = List.filled_by(12, joint => "joint J{joint} 0 0\n").join("") + "pin J11"
  seen = drawn(text)
  for panel in seen.panels {
    joints = seen.names(panel).map(name => joint_of(name))
    expect 3 <= joints.size < 12 and joints == List.filled_by(joints.size, joint => Int(joint))
  }

  check_long_names(text, 0)
}

fn check_names_are_apart(names: [Mark]) {
  for index, name in names {
    expect not names[..index].any(earlier => are_within(earlier, name, 1.0))
  }
}

// Whether two names come within `gap` pixels of each other.
fn are_within(first: Mark, second: Mark, gap: F64) -> Bool {
  ((low, high), (other_low, other_high)) = (bounds(first), bounds(second))
  max(low.x - other_high.x, other_low.x - high.x) < gap
    and max(low.y - other_high.y, other_low.y - high.y) < gap
}

// Names among arrows

test "in the bridge's motion, the letter D is clear of D's arrow" {
  seen = drawn(bridge())
  panel = seen.panels[2]
  name = seen.shown(panel).all("text")[3]
  expect name.text == "D"

  // B, C and D are the first three joints that move.
  expect not covers(name, panel.all("line")[2], panel.all("polygon")[2])
}

test "a name of any length is clear of its arrow and of other names" (
  sample: Sample,
  length: ExtraLetters,
) {
  check_long_names(sample.text(each(Placement.all)), length)
}

test "a name is clear of its arrow at any slope, at either edge and in the middle" {
  length = each(0, 12, 80)

  // The tracks are about 5 degrees apart, and closer near the level, where a long name lies.
  rises = [0, 1, 2, 5, 10, 18, 27, 36, 45, 57, 70, 84, 100]
  for rise in rises + rises.map(it => -it) {
    for track in ["100 {rise}", "{rise} 100"] {
      // As J0 rises it draws in both ends, whose arrows then point where their names have to go.
      var text = "joint J0 1 1\nroller J0 0 1\nbar J0 J1\nbar J0 J3\n"
      for joint in 1..=3 {
        text.add("joint J{joint} {joint - 1} 0\nroller J{joint} {track}\n")
      }

      check_long_names(text, length)
    }
  }
}

test "a motion's panel writes out only the names that it moves" {
  // Each joint between two pins can go straight up, which is where its name usually is.
  var text = ""
  for row in 0..4 {
    (left, right) = (16 * row, 16 * row + 15)
    for joint in left..=right { text.add("joint J{joint} {joint - left} {2 * row}\n") }
    for joint in left + 1..right { text.add("bar J{left} J{joint}\nbar J{right} J{joint}\n") }
    text.add("pin J{left}\npin J{right}\n")
  }

  motions = drawn(text).panels[2..]
  frame = parser.parse(text)
  movers = analysis.analyze(frame).flexes.map(flex => frame.joints[flex.moving_joints()[0]].name)
  expect movers.size == 56 and motions.map(panel => panel.texts()[1..].join(" ")) == movers

  // Each links to the bars, supports and dots, and a group of names for each time that 64 is
  // halved.
  expect motions.all(panel => panel.links().size == 3 + 6)
}

// Draws the frame with `length` more letters in each name, all of them as wide as can be.
fn check_long_names(text: Str, length: Int) {
  frame = parser.parse(text)
  said = Reading.of(report.text(frame, analysis.analyze(frame)))
  seen = drawn(text.replace("J", "W".repeat(length + 1)))
  check_joints_and_names(seen, said)
}

// Walks along an arrow's shaft and around its head, in steps of under a pixel.
fn covers(name: Mark, shaft: Mark, head: Mark) -> Bool {
  (low, high) = bounds(name)
  corners = head.corners()
  edges = [
    shaft.ends(),
    (corners[0], corners[1]),
    (corners[1], corners[2]),
    (corners[2], corners[0]),
  ]
  for (from, to) in edges {
    for step in 0..=64 {
      spot = from.plus(to.minus(from), F64(step) / 64.0)
      if low.x <= spot.x <= high.x and low.y <= spot.y <= high.y { return true }
    }
  }

  false
}

// The rules for every name in a picture, which the other tests of the picture apply too

pub fn check_joints_and_names(seen: Picture, said: Reading) {
  for panel in seen.panels { check_same_joints(seen, panel) }
  for panel in seen.panels[..2] { check_names(seen, panel) }
  for index, motion in said.motions() {
    check_names(seen, seen.panels[index + 2], motion.velocities.map(each => each.joint))
  }
}

// Each name is beside its joint, is no farther off the page than usual, and is clear of its own
// arrow. `arrow_joints` has the joint of each arrow in the panel, if it has any.
pub fn check_names(seen: Picture, panel: Group, arrow_joints: [Int] = []) {
  (usual_names, shown) = (seen.joints.all("text"), seen.names(panel))
  if usual_names.is_empty() {  // The bars are too short for names.
    expect shown.is_empty()
    return
  }

  check_names_are_apart(shown)
  joints = shown.map(name => joint_of(name))
  expect joints == Set.of(joints).keys().sorted()

  dots = seen.definitions.inside("#dots").filter(mark => mark.tag == "circle")
  (shafts, heads) = (panel.all("line"), panel.all("polygon"))
  for joint, dot in dots {
    place = dot.pixel("cx", "cy")
    earlier = shown.filter(name => joint_of(name) < joint)
    usual = usual_names.first_where(name => joint_of(name) == joint) else {
      expect not joints.has(joint)
      check_no_room(usual_names.filter(name => joint_of(name) < joint), joint, place)
      continue
    }

    name = shown.first_where(name => joint_of(name) == joint) else {
      check_no_room(earlier, joint, place)
      continue
    }

    // A name with no arrow only moves for an earlier one.
    if arrow_joints.find(joint) is some(arrow) {
      expect not covers(name, shafts[arrow], heads[arrow])
    } else {
      expect name == usual or earlier.any(other => are_within(other, usual, 5.0))
    }

    expect name.pixel("x", "y").distance_to(place) < 23.0
    expect off_page(name) < off_page(usual) + rounding
  }
}

// A name is only left out for earlier ones, so one of those must be where it could have gone. The
// generated names differ only in their numbers, so they show how long it would have been.
fn check_no_room(earlier: [Mark], joint: Int, place: Pixel) {
  expect earlier.any(other => {
    (low, high) = bounds(other)
    reach = high.x - low.x + 20.0 + if joint > 9 { 9.0 } else { 0.0 }
    low.x - reach < place.x < high.x + reach and low.y - 28.0 < place.y < high.y + 28.0
  })
}

// The generated names end with their joint's number.
pub fn joint_of(name: Mark) -> Int {
  name.text.trim_chars(ascii_set("JW")).to_int() else panic("no joint is named {name.text}")
}
