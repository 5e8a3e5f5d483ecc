// Lays out the reports' tables.
import io

pub fn percent(part: Int, whole: Int) -> Text { "{(100.0 * F64(part) / F64(whole)).to_fixed(1)}%" }

pub fn row(cells: [Str]) -> List<Text> { cells.map(cell => "{cell}") }

pub type Align = left | right

// Writes a heading, and an indented table with a row for each item. There can be millions of rows,
// so none is kept. Each is made once to be measured, and again to be written.
pub fn write_section<T>(
  heading: Str,
  columns: [(Str, Align)],
  items: [T],
  cells: fn(T) -> List<Text>,
  write: fn([u8]) fails io.Error,
) {
  titles = columns.map(((title, _)) => "{title}")
  var widths = titles.map(title => title.size)
  for item in items {
    for at, cell in cells(item) { widths[at] = max(widths[at], cell.size) }
  }

  write("{heading}\n" + table_line(titles, columns, widths))
  for item in items { write(table_line(cells(item), columns, widths)) }
}

fn table_line(cells: [Text], columns: [(Str, Align)], widths: [Int]) -> Text {
  var line = ""
  for at, cell in cells {
    line.add("  ")
    line.add(match columns[at].1 {
      :left => cell.pad_end(widths[at])
      :right => cell.pad_start(widths[at])
    })
  }

  "{line.trim_end()}\n"
}
