// A file of finished drawings, to print or to keep.
import markup
import ./crayons { crayon_for }
import ./outline { frame, path_of }
import ../rules/tracing { Sheet }

const most_columns = 5
const caption_height = 60.0

pub fn poster(sheets: [Sheet]) -> Text {
  row_height = frame.y + caption_height
  var figures = List<Html>()
  for i, sheet in sheets {
    (left, top) = (F64(i % most_columns) * frame.x, F64(i / most_columns) * row_height)
    figures.push("""
      <g transform="translate({left} {top})">
        <path d="{path_of(sheet.lines)}" fill="none" stroke="{crayon_for(sheet.kind).ink}"/>
        <text x="{frame.x / 2.0}" y="{frame.y + 20.0}">{sheet.kind.title}</text>
      </g>
      """)
  }

  width = F64(min(sheets.size, most_columns)) * frame.x
  height = F64(sheets.size.ceil_div(most_columns)) * row_height
  file: Html = """
    <svg xmlns="http://www.w3.org/2000/svg" viewBox="0 0 {width} {height}"
      stroke-width="4" stroke-linecap="round" stroke-linejoin="round"
      font-family="Georgia, serif" font-size="26" text-anchor="middle" fill="#33261c">
      <rect width="100%" height="100%" fill="#f3e9d5"/>
      {figures}
    </svg>
    """

  file.text()
}
