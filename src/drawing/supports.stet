// The symbols for pins and rollers.
import markup
import ../frame { Support }
import ./layout { Pixel }
import ./shapes { circle, ink, line, points }

// Returns the direction of the ground that a support stands on, from left to right.
pub fn ground_line(support: Support) -> Pixel {
  match support {
    :pin => Pixel { x: 1.0, y: 0.0 }
    :roller(track) => layout.heading(if track.x.negative { track.reversed() } else { track })
  }
}

// A triangle stands on the ground for a pin, and on two wheels for a roller.
pub fn mark(joint: Pixel, support: Support) -> Html {
  along = ground_line(support)
  down = along.turned()
  base = joint.plus(down, 17.0)
  corners = [joint, base.plus(along, -10.0), base.plus(along, 10.0)]
  var marks: List<Html> = [
    "<polygon points='{points(corners)}' fill='#dde2e6' stroke='{ink}' stroke-width='1.2'/>",
  ]
  var ground = base
  if support is :roller(_) {
    for side in [-6.0, 6.0] {
      marks.push(circle(base.plus(down, 3.5).plus(along, side), 3.0, 1.2))
    }

    ground = base.plus(down, 7.5)
  }

  "{marks}{line(ground.plus(along, -16.0), ground.plus(along, 16.0), ink, 2.0)}"
}
