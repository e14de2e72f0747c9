// Reads the text that describes a frame. README.md gives the format.
import big { Integer }
import system
import ./frame { Bar, Frame, Joint, Point, Support }

pub type ParseError = no_joints | bad_line(number: Int, problem: Problem)

pub type Problem =
  | unknown_keyword(Text)
  | wrong_form(Text)
  | not_whole(Text)
  | bad_name(Text)
  | repeated_joint(Text)
  | unknown_joint(Text)
  | zero_length
  | no_track
  | second_support(Text)

pub fn ParseError.message(self) -> Text {
  match self {
    :no_joints => "the frame has no joints"
    :bad_line(number, problem) => "line {number}: {problem.message()}"
  }
}

fn Problem.message(self) -> Text {
  match self {
    :unknown_keyword(word) => "expected joint, bar, pin, roller or load, but found '{word}'"
    :wrong_form(form) => "expected '{form}'"
    :not_whole(word) => "'{word}' isn't a whole number"
    :bad_name(name) => "the name '{name}' has a hyphen, a comma or a control character"
    :repeated_joint(name) => "there's already a joint named {name}"
    :unknown_joint(name) => "there's no joint named {name}"
    :zero_length => "the bar's ends are at the same place"
    :no_track => "a roller's direction can't be 0 0"
    :second_support(name) => "joint {name} already has a support"
  }
}

// The part of a frame that has been read so far.
type Draft {
  joints: List<Joint> = [],
  bars: List<Bar> = [],
  index_by_name: Map<Text, Size> = Map(),
}

pub fn parse(text: Str) -> Frame {
  var draft = Draft {}

  // Joints are read first, so that the other statements can name one that comes later.
  for_each_statement(text, words => if words[0] == "joint" { draft.add_joint(words) })
  for_each_statement(text, words => if words[0] != "joint" { draft.add_to_joints(words) })
  if draft.joints.is_empty() { fail ParseError.no_joints }

  Frame { joints: take draft.joints, bars: take draft.bars }
}

fn for_each_statement(text: Str, handle: fn([Str]) fails Problem) {
  // A lone CR ends a line too, but `lines` only knows LF and CR LF.
  with_lf = text.replace("\r\n", "\n").replace("\r", "\n")
  for index, line in with_lf.trim_prefix("\u{feff}").lines() {
    (statement, _) = line.cut('#')
    words = statement.words().list()
    if words.is_empty() { continue }
    handle(words) catch problem { fail ParseError.bad_line(index + 1, problem) }
  }
}

fn Draft.add_joint(edit self, words: [Str]) {
  [_, name, x, y] = words else fail Problem.wrong_form("joint NAME X Y")
  if not is_name(name) { fail Problem.bad_name(name) }
  if @index_by_name.has(name) { fail Problem.repeated_joint(name) }

  at = parse_point(x, y)
  @index_by_name[name] = @joints.size
  @joints.push(Joint { name, at })
}

fn Draft.add_to_joints(edit self, words: [Str]) {
  match words {
    ["bar", from, to] => @add_bar(from, to)
    ["bar", ..] => fail Problem.wrong_form("bar JOINT JOINT")
    ["pin", name] => @add_support(name, :pin)
    ["pin", ..] => fail Problem.wrong_form("pin JOINT")
    ["roller", name, x, y] => @add_support(name, :roller(parse_track(x, y)))
    ["roller", ..] => fail Problem.wrong_form("roller JOINT DX DY")
    ["load", name, x, y] => @add_load(name, parse_point(x, y))
    ["load", ..] => fail Problem.wrong_form("load JOINT FX FY")
    else => fail Problem.unknown_keyword(words[0])
  }
}

fn Draft.add_bar(edit self, from: Str, to: Str) {
  bar = Bar { from: @index_of(from), to: @index_of(to) }
  if @joints[bar.from].at == @joints[bar.to].at { fail Problem.zero_length }
  @bars.push(bar)
}

fn Draft.add_support(edit self, name: Str, take support: Support) {
  index = @index_of(name)
  if @joints[index].support is not none { fail Problem.second_support(name) }
  @joints[index].support = support
}

fn Draft.add_load(edit self, name: Str, load: Point) {
  index = @index_of(name)
  @joints[index].load = load.plus(@joints[index].load else Point.of(0, 0))
}

fn Draft.index_of(self, name: Str) -> Size {
  @index_by_name.get(name) else fail Problem.unknown_joint(name)
}

// The report puts a hyphen between a bar's ends, and commas between the items of a list.
fn is_name(word: Str) -> Bool {
  not word.chars.any(char => char is '-' | ',' or char.is_unsafe_to_print())
}

fn parse_track(x: Str, y: Str) -> Point {
  track = parse_point(x, y)
  if track.is_zero() { fail Problem.no_track }
  track
}

fn parse_point(x: Str, y: Str) -> Point { Point { x: parse_whole(x), y: parse_whole(y) } }

fn parse_whole(word: Str) -> Integer {
  Integer.parse_decimal(word, system.no_limit) else fail Problem.not_whole(word)
}
