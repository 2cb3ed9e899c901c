// Turns an animal's lines into SVG.
import ../rules/geometry { Line, Point, point }
import ../rules/tracing { Sheet }

// Every drawing is the same size as on the wall, and fits in this.
pub const frame = point(560, 480)

// The `d` of a path that has the lines in the middle of the frame.
pub fn path_of(lines: [Line]) -> Text {
  (low, high) = corners_of(lines) else return ""
  shifted_path(lines, (frame - low - high) / 2.0)
}

// Several animals, lying together as they do on the wall, in a frame that just holds them.
pub data Group { size: Point, paths: List<Text> }

const group_margin = 16.0

pub fn group_of(sheets: [Sheet]) -> Group {
  lines = sheets.flat_map(sheet => copy sheet.lines)
  (low, high) = corners_of(lines) else panic("a finished animal has lines")
  Group {
    size: (high - low + 2.0 * group_margin).map(side => side.ceil()),
    paths: sheets.map(sheet => shifted_path(sheet.lines, -low + group_margin)),
  }
}

// The top left and bottom right of the box round some lines.
fn corners_of(lines: [Line]) -> (Point, Point)? {
  first = try lines.first()?.first()
  var low = first, high = first
  for line in lines {
    for at in line { (low, high) = (low.min(at), high.max(at)) }
  }

  (low, high)
}

fn shifted_path(lines: [Line], shift: Point) -> Text {
  lines.map(line => "M" + line.map(at => coordinates(at + shift)).join(" ")).join("")
}

fn coordinates(at: Point) -> Text { "{at.x.to_fixed(1)},{at.y.to_fixed(1)}" }

expect path_of([]) == ""

expect path_of([[point(1000, 10), point(1020, 10)], [point(1010, 50), point(1010, 30)]])
  == "M270.0,220.0 290.0,220.0M280.0,260.0 280.0,240.0"
