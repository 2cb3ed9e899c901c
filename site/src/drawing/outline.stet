// Turns an animal's lines into SVG.
import ../rules/geometry { Line, Point, point }

// Every drawing is the same size as on the wall, and fits in this.
pub const frame = point(560, 480)

// The `d` of a path that has the lines in the middle of the frame.
pub fn path_of(lines: [Line]) -> Text {
  first = lines.first()?.first() else return ""
  var low = first, high = first
  for line in lines {
    for at in line { (low, high) = (low.min(at), high.max(at)) }
  }

  shift = (frame - low - high) / 2.0
  lines.map(line => "M" + line.map(at => coordinates(at + shift)).join(" ")).join("")
}

fn coordinates(at: Point) -> Text { "{at.x.to_fixed(1)},{at.y.to_fixed(1)}" }

expect path_of([]) == ""

expect path_of([[point(1000, 10), point(1020, 10)], [point(1010, 50), point(1010, 30)]])
  == "M270.0,220.0 290.0,220.0M280.0,260.0 280.0,240.0"
