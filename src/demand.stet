// Reads the demand file, whose rows may come in any order.
import csv
import parallel
import time
import csv/split
import ./histories { Piece, Rows }
import ./input { Catalog, mistake_at, open_table }

data DemandRow { date: time.Date, product: Text, units: u32, delay_days: u16? }

DemandRow is csv.Csv

const required: [Str] = ["date", "product", "units"]
const optional: [Str] = ["delay_days"]

// Reads the rows on all cores, in pieces of about `piece_bytes`.
pub fn read_text(catalog: Catalog, text: Str, piece_bytes: Size = 1 << 18) -> List<Piece> {
  require piece_bytes > 0

  // A piece doesn't know its line numbers, so after a mistake, the whole text is read as one.
  read_pieces(catalog, text, piece_bytes) catch _ { [read_table(catalog, text)] }
}

fn read_pieces(catalog: Catalog, text: Str, piece_bytes: Size) -> List<Piece> {
  require piece_bytes > 0

  header = open_table(text, required, optional).names.join(",")
  var bounds: List<Size> = [0]
  bounds.append(split.split_offsets(text.bytes, piece_bytes))
  bounds.push(text.size)
  parallel.filled_by(bounds.size - 1, at => {
    piece = text.slice(bounds[at], bounds[at + 1]) else panic("pieces end at line breaks")
    if at == 0 { read_table(catalog, piece) } else { read_table(catalog, "{header}\n{piece}") }
  })
}

fn read_table(catalog: Catalog, text: Str) -> Piece {
  var reader = open_table(text, required, optional)
  columns = Columns.of(reader.names)
  var rows = Rows.new()
  while reader.next() {
    name = reader.row[columns.product]
    (date, units, delay) = columns.plain_cells(reader.row) else decode_cells(reader)
    product = catalog.position(name)
      else fail mistake_at(reader.line, "\"{name}\" isn't in the products file")
    rows.add(date, product, units, delay)
  }

  rows.take_piece()
}

// Where each of the demand file's columns is.
data Columns { date: Int, product: Int, units: Int, delay: Int? }

fn Columns.of(names: [Text]) -> Columns {
  Columns {
    date: names.find("date") else panic("open_table requires it"),
    product: names.find("product") else panic("open_table requires it"),
    units: names.find("units") else panic("open_table requires it"),
    delay: names.find("delay_days"),
  }
}

// Reads a row that's written in the usual way, several times faster than `decode_cells` does.
fn Columns.plain_cells(self, row: [Text]) -> (time.Date, u32, u16?)? {
  date = try time.Date.parse(row[@date])
  units = try u32.of(try row[@units].parse_digits(10))
  var delay: u16? = none
  if @delay is some(column) and not row[column].is_empty() {
    delay = try u16.of(try row[column].parse_digits(10))
  }

  (date, units, delay)
}

// Reads any other row, or says what's wrong with it.
fn decode_cells(reader: csv.Reader) -> (time.Date, u32, u16?) {
  row = reader.decode<DemandRow>(csv.RecordOptions { allow_missing: optional })
  (row.date, row.units, row.delay_days)
}
