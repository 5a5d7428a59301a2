// Reads the demand file, whose rows may come in any order.
import csv
import parallel
import time
import csv/split
import ./histories { Piece, Rows }
import ./input { Catalog, mistake_at, open_table }
import ./scanner { Columns, Scanner }

data DemandRow { date: time.Date, product: Text, units: u32, delay_days: u16? }

DemandRow is csv.Csv

const required: [Str] = ["date", "product", "units"]
const optional: [Str] = ["delay_days"]

// Reads the rows on all cores, in pieces of about `piece_bytes`.
pub fn read_text(catalog: Catalog, text: Str, piece_bytes: Size = 1 << 18) -> List<Piece> {
  require piece_bytes > 0

  // A piece doesn't know its line numbers, so after a mistake, the whole text is read as one.
  read_pieces(catalog, text.bytes, piece_bytes) catch _ {
    var rows = Rows.new()
    read_table(catalog, text, edit rows)
    [rows.take_piece()]
  }
}

fn read_pieces(catalog: Catalog, bytes: [u8], piece_bytes: Size) -> List<Piece> {
  require piece_bytes > 0

  format = Format.read(catalog, bytes)
  body = bytes[format.header.size..]
  var bounds: List<Size> = [0]
  bounds.append(split.split_offsets(body, piece_bytes))
  bounds.push(body.size)
  parallel.filled_by(bounds.size - 1, at => {
    var rows = Rows.new()
    format.read_piece(catalog, body[bounds[at]..bounds[at + 1]], edit rows)
  })
}

// The file can't be read in pieces, and only reading it whole can tell whether it has a mistake.
data NotInPieces {}

// `header` is all that comes before the first row.
type Format { header: Text, scanner: Scanner }

const line_endings = ascii_set("\r\n")

// Reads the header from the first bytes of the file.
fn Format.read(catalog: Catalog, bytes: [u8]) -> Format {
  mark = "\u{feff}"
  start = bytes.skip(if bytes.starts_with(mark) { mark.size } else { 0 }, line_endings)
  size = bytes[start..].find('\n') else fail NotInPieces {}
  header = bytes[..start + size + 1].utf8() else fail NotInPieces {}
  columns = Columns.of(open_table(header, required, optional).names)
  Format { header, scanner: Scanner.new(catalog, columns) }
}

// Reads some whole rows. `rows` is empty, and is only passed in for its room.
fn Format.read_piece(self, catalog: Catalog, bytes: [u8], edit rows: Rows) -> Piece {
  scanned = @scanner.scan(catalog, bytes, edit rows)
  if scanned < bytes.size {
    rest = bytes[scanned..].utf8() else fail NotInPieces {}
    read_table(catalog, "{@header}{rest}", edit rows)
  }

  rows.take_piece()
}

// Reads rows that are written in any way, or says what's wrong with one.
fn read_table(catalog: Catalog, text: Str, edit rows: Rows) {
  var reader = open_table(text, required, optional)
  columns = Columns.of(reader.names)
  while reader.next() {
    name = reader.row[columns.product]
    (date, units, delay) = plain_cells(columns, reader.row) else decode_cells(reader)
    product = catalog.position(name)
      else fail mistake_at(reader.line, "\"{name}\" isn't in the products file")
    rows.add(date, product, units, delay)
  }
}

// Reads a row that's written in the usual way, several times faster than `decode_cells` does.
fn plain_cells(columns: Columns, row: [Text]) -> (time.Date, u32, u16?)? {
  date = try time.Date.parse(row[columns.date])
  units = try u32.of(try row[columns.units].parse_digits(10))
  var delay: u16? = none
  if columns.delay is some(column) and not row[column].is_empty() {
    delay = try u16.of(try row[column].parse_digits(10))
  }

  (date, units, delay)
}

// Reads any other row, or says what's wrong with it.
fn decode_cells(reader: csv.Reader) -> (time.Date, u32, u16?) {
  row = reader.decode<DemandRow>(csv.RecordOptions { allow_missing: optional })
  (row.date, row.units, row.delay_days)
}
