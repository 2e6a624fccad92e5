// Reads a CSV sheet's rows as records, with any Unicode space around a cell or a heading dropped.
//
// The csv library trims only plain spaces and tabs, and decodes only a row that it has parsed
// itself. So each row is parsed, trimmed, written out again and passed to a second reader, which
// decodes it. That keeps the library's checks of each cell and its messages, which we'd otherwise
// have to write again. Nothing outside this file needs to know.
import csv
import unicode

// Only `source` knows a row's line, since trimming can take line breaks out of a quoted cell.
pub type Reader { source: csv.Reader, decoder: csv.LineReader }

// Reads the headings, whose case doesn't matter.
pub fn Reader.new(text: Str) -> Reader {
  var reader = Reader { source: csv.reader(text, ','), decoder: csv.named_line_reader(',') }

  // The usual limit guards against a quote that's never closed, which `source` has refused by then.
  // Here it would only refuse a long row, such as one with a GIS's outline of a block.
  reader.decoder.max_row_bytes = Size.largest()
  _ = reader.relay_row(heading => unicode.trim(heading).lower_ascii())
  reader
}

// Passes the next row on to the decoder, with each cell changed by `tidy`. It's false at the end.
fn Reader.relay_row(edit self, tidy: fn(Str) -> Text) -> Bool {
  if not @source.next() { return false }
  var row = ""
  csv.add_exact_row(edit row, @source.row.map(cell => tidy(cell)), ',', line_ending: :lf)

  // The decoder takes a line at a time, and a quoted cell may have several.
  for line in row.trim_suffix("\n").split('\n') {
    if @decoder.add_line("{line}\n") is :invalid(kind) {
      fail csv.ParseError { line: @line(), kind }
    }
  }

  true
}

pub fn Reader.has_column(self, name: Str) -> Bool { @decoder.names.has(name) }

// The line on which the current row starts.
pub fn Reader.line(self) -> Size { @source.line }

// The next row that isn't blank, or none at the end.
pub fn Reader.next<T: csv.Csv + Owned>(edit self, options: csv.RecordOptions) -> T? {
  while @relay_row(cell => unicode.trim(cell)) {
    if @decoder.row.all(cell => cell.is_blank()) { continue }
    return @decoder.decode<T>(options) catch e { fail csv.RecordError { ..e, line: @line() } }
  }

  none
}
