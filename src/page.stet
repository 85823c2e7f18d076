// Words the results as a plain page.
import unicode
import ./layout { Layout }
import ./space { Axis }

// Lists where each part lies.
pub fn positions(table_layout: Layout) -> Text {
  var rows: List<List<Text>> = [["part"]]
  for axis in Axis.all { rows[0].push("{axis.low.name} to {axis.high.name}") }
  for name, placed in table_layout.parts {
    var row: List<Text> = [name]
    for axis in Axis.all {
      row.push("{placed.body.on(axis).low} to {placed.body.on(axis).high}")
    }

    rows.push(row)
  }

  unicode.format_table(rows, [])
}
