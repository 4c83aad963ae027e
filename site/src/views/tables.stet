// What the page's tables share.
import browser
import csv
import extra/data_table { Query }

// Draws every row at once, in columns that fit their words. A table that isn't paged gives its
// columns equal widths, and cuts off what's longer.
pub const one_page = Query { page_size: u32.max_value() }

pub fn download_csv(name: Str, rows: [List<Text>]) {
  var sheet = csv.Writer.for_people(',')
  for row in rows { sheet.write_row(row) }

  // Excel needs the mark at the start to read the dashes as UTF-8.
  Files.download(File(["\u{feff}{sheet.take_text()}"], name))
}
