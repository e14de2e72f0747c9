// Lays out the findings as an SVG picture: the verdict, and then each panel under its title. The
// modules in drawing/ fill the panels.
import markup
import unicode/wrapping
import ./analysis { Findings }
import ./drawing/canvas { Canvas }
import ./drawing/layout { width }
import ./drawing/panels { Panel }
import ./drawing/shapes { ink, px }
import ./frame { Frame }
import ./report

const header_height = 64.0
const title_height = 24.0
const title_columns = 80.0  // This many bold digits fit across the page.

pub fn svg(frame: Frame, findings: Findings) -> Text {
  canvas = Canvas.of(frame)
  page(canvas, report.verdict(findings), panels.all(canvas, findings)).xml()
}

fn page(canvas: Canvas, verdict: Str, all: [Panel]) -> Html {
  var stacked = List<Html>(), top = header_height
  for panel in all {
    var title = List<Html>(), baseline = 0.0
    for row in wrapping.at_spaces(panel.title, title_columns, text => F64(text.size)) {
      baseline += title_height
      title.push("""
        <text x="24" y="{px(baseline)}" font-size="15" font-weight="bold">{row}</text>\n
        """)
    }

    stacked.push("""
      <g transform="translate(0 {px(top)})">
      <line x1="24" y1="0" x2="{px(width - 24.0)}" y2="0" stroke="#dde2e6"/>
      {title}<g transform="translate(0 {px(baseline)})">{panel.content}</g></g>\n
      """)
    top += baseline + canvas.layout.height + panel.extra_height
  }

  """
    <svg xmlns="http://www.w3.org/2000/svg" width="{px(width)}" height="{px(top)}" viewBox="0 0 {px(width)} {px(top)}" font-family="sans-serif" fill="{ink}">
    {canvas.definitions()}
    <rect width="{px(width)}" height="{px(top)}" fill="white"/>
    <text x="24" y="40" font-size="18" font-weight="bold">{verdict}</text>
    {stacked}</svg>\n
    """
}
