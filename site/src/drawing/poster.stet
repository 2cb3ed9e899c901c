// A file of finished drawings and plans, to print or to keep.
import markup
import ./crayons { crayon_for }
import ./outline { frame, group_of, path_of }
import ../rules/plan { Plan }
import ../rules/tracing { Sheet }

const most_columns = 5
const caption_height = 60.0

// A plan has two animals or more, so the drawings above it are always at least this wide.
const plan_width = 2.0 * frame.x
const key_width = plan_width / 4.0
const title_height = 100.0
const line_height = 40.0

pub fn poster(sheets: [Sheet], plans: [Plan]) -> Text {
  row_height = frame.y + caption_height
  var figures = List<Html>()
  for i, sheet in sheets {
    (left, top) = (F64(i % most_columns) * frame.x, F64(i / most_columns) * row_height)
    figures.push("""
      <g transform="translate({left} {top})">
        <path d="{path_of(sheet.lines)}" fill="none" stroke="{crayon_for(sheet.kind).ink}"/>
        <text x="{frame.x / 2.0}" y="{frame.y + 20.0}">{sheet.kind.title}</text>
      </g>
      """)
  }

  columns = min(sheets.size, most_columns)
  width = F64(columns) * frame.x
  var height = F64(sheets.size.ceil_div(most_columns)) * row_height
  for row in plans.chunks(max(columns / 2, 1)) {
    (margin, top) = ((width - F64(row.size) * plan_width) / 2.0, height)
    for i, plan in row {
      (figure, figure_height) = figure_of(plan)
      figures.push("""
        <g transform="translate({margin + F64(i) * plan_width} {top})">{figure}</g>
        """)
      height = max(height, top + figure_height)
    }
  }

  file: Html = """
    <svg xmlns="http://www.w3.org/2000/svg" viewBox="0 0 {width} {height}"
      stroke-width="4" stroke-linecap="round" stroke-linejoin="round"
      font-family="Georgia, serif" font-size="26" text-anchor="middle" fill="#33261c">
      <rect width="100%" height="100%" fill="#f3e9d5"/>
      {figures}
    </svg>
    """

  file.text()
}

// A plan's title, animals, key and notes, one under another, and how tall they are together.
fn figure_of(plan: Plan) -> (Html, F64) {
  middle = plan_width / 2.0
  group = group_of(plan.sheets)
  var y = title_height + group.size.y + line_height
  var paths = List<Html>(), words = List<Html>()
  for i, sheet in plan.sheets {
    ink = crayon_for(sheet.kind).ink

    // Inks mix where they cross, so neither seems to lie over the other.
    paths.push("""
      <path d="{group.paths[i]}" fill="none" stroke="{ink}" style="mix-blend-mode: multiply"/>
      """)

    left = middle + (F64(i) - F64(plan.sheets.size) / 2.0) * key_width
    words.push("""
      <rect x="{left + 16.0}" y="{y - 14.0}" width="32" height="12" fill="{ink}"/>
      <text x="{left + 58.0}" y="{y}" text-anchor="start">{sheet.kind.title}</text>
      """)
  }

  y += line_height / 2.0
  for note in plan.notes {
    y += line_height
    words.push("""
      <text x="{middle}" y="{y}" font-style="italic">{note}</text>
      """)
  }

  figure: Html = """
    <text x="{middle}" y="{title_height - 20.0}" font-size="34">{plan.title}</text>
    <g transform="translate({middle - group.size.x / 2.0} {title_height})"
      style="isolation: isolate">{paths}</g>
    <g font-size="24">{words}</g>
    """

  (figure, y + line_height)
}
