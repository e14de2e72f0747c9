// A joint's name, written at one place: how much room it takes, and what it would lie on.
import markup
import unicode
import ./arrows { Arrow }
import ./layout { Area, Pixel, width }
import ./shapes { px }

const name_size = 13.0
const digit_width = 9.0
const name_spacing = 4.0  // Names that are any closer would read as one.
const name_height = 17.0  // This has room for accents and tails.
const name_gap = 15.0     // From a joint to its name.

pub table Anchor | share_on_left: F64 {
  start          | 0.0
  middle         | 0.5
  end            | 1.0
}

// `at` is halfway up its letters.
pub data Label { text: Text, at: Pixel, anchor: Anchor, area: Area }

// `side` is a step of one pixel from the joint, toward the name.
pub fn Label.beside(text: Str, joint: Pixel, side: Pixel) -> Label {
  (at, anchor, length) = (joint.plus(side, name_gap), anchor_for(side), name_length(text))
  center = Pixel { x: at.x + (0.5 - anchor.share_on_left) * length, y: at.y }
  half = Pixel { x: length / 2.0, y: name_height / 2.0 }
  Label { text, at, anchor, area: Area { center, half } }
}

// The same, but at a corner it's a whole gap above or below the joint, so that a level arrow's
// head can pass.
pub fn Label.well_beside(text: Str, joint: Pixel, side: Pixel) -> Label {
  Label.beside(text, joint, Pixel { x: side.x, y: side.y.round() })
}

fn anchor_for(side: Pixel) -> Anchor {
  if side.x < -0.3 { :end } else if side.x > 0.3 { :start } else { :middle }
}

// The viewer chooses the font, so this takes each letter to be as wide as it's high. Digits are
// narrower in any font.
fn name_length(text: Str) -> F64 {
  digits = text.bytes.count(byte => byte.is_digit())
  name_size * F64(unicode.display_width(text) - digits) + digit_width * F64(digits)
}

// How far the name could run off the page.
pub fn Label.overflow(self) -> F64 {
  max(@area.half.x - @area.center.x, 0.0) + max(@area.center.x + @area.half.x - width, 0.0)
}

pub fn Label.covers(self, arrow: Arrow?) -> Bool {
  arrow is some(own) and @area.meets(own.start, own.tip, own.barb)
}

pub fn Label.crowds(self, other: Area?) -> Bool {
  other is some(area) and @area.overlaps(area, name_spacing)
}

// How many of the areas it's clear of, before the first that it isn't.
pub fn Label.clear_count(self, areas: [Area?]) -> Int {
  areas.find_where(area => @crowds(area)) else areas.size
}

// Whether no other joint is clearly nearer the name's middle. A pixel's difference doesn't show.
pub fn Label.is_nearest_to(self, joint: Pixel, joints: [Pixel]) -> Bool {
  own = @area.center.distance_to(joint)
  joints.all(other => @area.center.distance_to(other) > own - 1.0)
}

pub fn Label.mark(self) -> Html {
  """
    <text x="{px(@at.x)}" y="{px(@at.y + 4.5)}" font-size="{name_size}" text-anchor="{@anchor.name}">{@text}</text>\n
    """
}
