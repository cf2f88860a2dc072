// Writes the CSV files that the page offers.
import csv

// Excel needs the byte-order mark to read accents, and `for_people` keeps it from running an answer
// as a formula.
pub fn spreadsheet(header: [Text], body: [List<Text>]) -> Text {
  var writer = csv.Writer.for_people(',')
  writer.write_row(header)
  for row in body { writer.write_row(row) }
  "\u{feff}{writer.take_text()}"
}
