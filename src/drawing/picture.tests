// Reads an SVG picture back, into the marks that a person would see in each panel.
import ./layout { Pixel }

pub data Mark { tag: Text, attributes: Map<Text, Text>, text: Text }

pub fn Mark.get(self, name: Str) -> Text { @attributes.get(name) else panic("no {name} in {@tag}") }

pub fn Mark.pixel(self, x: Str, y: Str) -> Pixel { pixel_of(@get(x), @get(y)) }

pub fn Mark.corners(self) -> List<Pixel> {
  @get("points").words().map(corner => {
    (x, some(y)) = corner.cut(',') else panic("not a corner: {corner}")
    pixel_of(x, y)
  })
}

fn pixel_of(x: Str, y: Str) -> Pixel {
  Pixel { x: x.to_float() else panic("bad x"), y: y.to_float() else panic("bad y") }
}

pub fn Mark.number(self, name: Str) -> F64 { @get(name).to_float() else panic("bad {name}") }

pub fn Mark.ends(self) -> (Pixel, Pixel) { (@pixel("x1", "y1"), @pixel("x2", "y2")) }

pub fn Mark.span(self) -> F64 { @ends().0.distance_to(@ends().1) }

// A line's color and dashes.
pub fn Mark.look(self) -> Text { "{@get("stroke")} {@get("stroke-dasharray")}" }

// Returns the color that a line, a circle or a triangle paints at `spot`, if it paints there.
pub fn Mark.color_at(self, spot: Pixel) -> Text? {
  half = if @attributes.has("stroke") { @number("stroke-width") / 2.0 } else { 0.0 }
  if @tag == "line" {
    (along, aside, length) = seen_from(@pixel("x1", "y1"), @pixel("x2", "y2"), spot)
    dashes = @get("stroke-dasharray").words().filter_map(word => word.to_float())
    if dashes is [dash, gap] and along % (dash + gap) > dash { return none }
    return if 0.0 < along < length and aside.abs() < half { @get("stroke") } else { none }
  }

  outside = if @tag == "circle" {
    spot.minus(@pixel("cx", "cy")).length() - @number("r")
  } else {
    corners = @corners()
    sides = [0, 1, 2].map(side => seen_from(corners[side], corners[(side + 1) % 3], spot).1)
    turn = seen_from(corners[0], corners[1], corners[2]).1
    sides.map(aside => if turn > 0.0 { -aside } else { aside }).max_by(it => it) else 0.0
  }

  if outside.abs() < half { @get("stroke") } else if outside < 0.0 { @get("fill") } else { none }
}

// Returns how far `spot` is along a line and to its side, and then the line's length.
fn seen_from(start: Pixel, end: Pixel, spot: Pixel) -> (F64, F64, F64) {
  (run, gap) = (end.minus(start), spot.minus(start))
  length = run.length()
  if length == 0.0 { return (0.0, gap.length(), 0.0) }

  ((gap.x * run.x + gap.y * run.y) / length, (gap.y * run.x - gap.x * run.y) / length, length)
}

pub data Group { marks: List<Mark> }

fn Group.of(source: Str) -> Group {
  var marks = List<Mark>()
  for piece in source.replace("\"", "'").split('<') {
    (inside, some(text)) = piece.cut('>') else continue
    (tag, rest) = inside.cut(' ')
    var attributes = Map<Text, Text>()
    for name_and_value in (rest else "").split('\'').list().chunks(2) {
      if name_and_value is [name, value] { attributes[name.trim().trim_suffix("=")] = value }
    }

    marks.push(Mark { tag, attributes, text: text.trim().replace("&#39;", "'") })
  }

  Group { marks }
}

pub fn Group.all(self, tag: Str) -> List<Mark> { @marks.filter(mark => mark.tag == tag) }

pub fn Group.texts(self) -> List<Text> { @all("text").map(mark => mark.text) }

pub fn Group.title_lines(self) -> List<Mark> {
  @all("text").filter(mark => mark.attributes.has("font-weight"))
}

pub fn Group.title(self) -> Text { @title_lines().map(mark => mark.text).join(" ") }

pub fn Group.links(self) -> List<Text> { @all("use").map(mark => mark.get("href")) }

// One of a key's labels, with how its sample's line looks and the color of any arrowhead on that.
pub data KeyEntry { label: Text, look: Text, head: Text? = none }

// Takes a panel's key out of it. That runs from the line before its first label to the panel's end.
pub fn Group.take_key(edit self) -> List<KeyEntry> {
  first_label = @marks.find_where(mark => mark.is_key_label()) else panic("there's no key")
  start = @marks[..first_label].find_last_where(mark => mark.tag == "line")
    else panic("the key has no sample")
  var entries = List<KeyEntry>(), sample = List<Mark>()
  for mark in @marks.split_off(start) {
    if mark.is_key_label() {
      entries.push(KeyEntry.of(mark.text, sample))
      sample.clear()
    } else if mark.tag != "/text" {
      sample.push(mark)
    }
  }

  expect sample.is_empty()
  entries
}

fn KeyEntry.of(label: Str, sample: [Mark]) -> KeyEntry {
  match sample.map(mark => mark.tag).join(" ") {
    "line" => KeyEntry { label, look: sample[0].look() }
    "line polygon" => KeyEntry { label, look: sample[0].look(), head: sample[1].get("fill") }
    else => panic("the sample for {label} isn't a line or an arrow")
  }
}

// A title is bold, and a joint's name has an anchor.
fn Mark.is_key_label(self) -> Bool {
  @tag == "text" and not @attributes.has("font-weight") and not @attributes.has("text-anchor")
}

// The faint bars and the joints are drawn once, and the panels link to them.
pub data Picture {
  definitions: Group,
  faint_bars: Group,
  joints: Group,
  header: Group,
  panels: List<Group>,
}

pub fn Picture.of(svg: Str) -> Picture {
  (_, some(definitions)) = svg.cut_text(`<g id="bars">`) else panic("no bars")
  (faint_bars, some(after_bars)) = definitions.cut_text(`<g id="joints">`) else panic("no joints")
  (joints, some(page)) = after_bars.cut_text("</defs>") else panic("no page")

  // A rule runs across the top of each panel.
  parts = page.split_text(`stroke="#dde2e6"/>`).map(part => part.cut_text("</g></g>").0)
  Picture {
    definitions: Group.of(svg.cut_text("</defs>").0),
    faint_bars: Group.of(faint_bars),
    joints: Group.of(joints),
    header: Group.of(parts[0]),
    panels: parts[1..].map(part => Group.of(part)),
  }
}

pub fn Picture.last_panel(self) -> Group { @panels.last() else panic("there's no panel") }

// Returns a panel's marks after its title, with each link replaced by the marks that it leads to.
pub fn Picture.shown(self, panel: Group) -> Group {
  title = panel.marks.find_where(mark => mark.tag == "text") else panic("no title")
  marks = panel.marks[title + 1..].flat_map(mark => {
    if mark.tag == "use" { @definitions.inside(mark.get("href")) } else { [mark] }
  })

  Group { marks: marks.filter(mark => mark.tag != "g" and mark.tag != "/g") }
}

// Returns the joints' names that a panel shows. Titles and keys have no anchor.
pub fn Picture.names(self, panel: Group) -> List<Mark> {
  @shown(panel).all("text").filter(mark => mark.attributes.has("text-anchor"))
}

pub fn Group.inside(self, link: Str) -> List<Mark> {
  start = @marks.find_where(mark => mark.attributes.get("id") is some(id) and "#{id}" == link)
    else panic("{link} leads nowhere")
  var depth = 0
  for end in start..@marks.size {
    if @marks[end].tag == "g" { depth += 1 } else if @marks[end].tag == "/g" { depth -= 1 }
    if depth == 0 { return copy @marks[start..=end] }
  }

  panic("{link} has no end")
}
