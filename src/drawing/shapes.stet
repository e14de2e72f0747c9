// Writes the plain shapes that a picture is made of, as SVG.
import markup
import ./layout { Pixel }

pub const ink = "#22303c"
pub const dash_length = 8.0
pub const dash_gap = 5.0

pub fn line(from: Pixel, to: Pixel, color: Str, thickness: F64, is_dashed: Bool = false) -> Html {
  dashes: Text = if is_dashed { "{dash_length} {dash_gap}" } else { "none" }
  "<line x1='{px(from.x)}' y1='{px(from.y)}' x2='{px(to.x)}' y2='{px(to.y)}' stroke='{color}' stroke-width='{px(thickness)}' stroke-dasharray='{dashes}'/>\n"
}

pub fn circle(
  center: Pixel,
  radius: F64,
  thickness: F64,
  color: Str = ink,
  fill: Str = "white",
) -> Html {
  "<circle cx='{px(center.x)}' cy='{px(center.y)}' r='{px(radius)}' fill='{fill}' stroke='{color}' stroke-width='{px(thickness)}'/>\n"
}

// Lists a polygon's corners.
pub fn points(corners: [Pixel]) -> Text { corners.map(at => "{px(at.x)},{px(at.y)}").join(" ") }

// Lengths are written to a tenth of a pixel.
pub fn px(length: F64) -> Text { length.to_fixed(1) }
