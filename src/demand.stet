// Reads the demand file, whose rows may come in any order.
import cores
import csv
import parallel
import time
import csv/split
import ./histories { Piece, Rows }
import ./input { Catalog, mistake_at, open_table }
import ./scanner { Columns, Scanner }

data DemandRow { date: time.Date, product: Text, units: u32, delay_days: u16? }

DemandRow is csv.Csv

const required: [Str] = ["date", "product", "units"]
const optional: [Str] = ["delay_days"]

// Reads the rows on all cores, in pieces of about `piece_bytes`.
pub fn read_text(catalog: Catalog, text: Str, piece_bytes: Size = 1 << 18) -> List<Piece> {
  require piece_bytes > 0

  // A piece doesn't know its line numbers, so after a mistake, the whole text is read as one.
  read_pieces(catalog, text.bytes, piece_bytes) catch _ {
    var rows = Rows.new()
    read_table(catalog, text, edit rows)
    [rows.take_piece()]
  }
}

fn read_pieces(catalog: Catalog, bytes: [u8], piece_bytes: Size) -> List<Piece> {
  require piece_bytes > 0

  format = Format.read(catalog, bytes)
  body = bytes[format.header.size..]
  var bounds: List<Size> = [0]
  bounds.append(split.split_offsets(body, piece_bytes))
  bounds.push(body.size)
  parallel.filled_by(bounds.size - 1, at => {
    var rows = Rows.new()
    format.read_piece(catalog, body[bounds[at]..bounds[at + 1]], edit rows)
  })
}

// How far a piece's last row may reach into the next piece.
const longest_overhang = 4096

// Each core takes this many pieces at a time, and reads them all into one buffer.
const pieces_per_turn = 16

// Reads a file of `size` bytes without holding it all. `read_at` fills a buffer from an offset, and
// returns how many bytes it got. If this fails, the file may still be sound, so try `read_text`.
//
// With its overhang, a piece is under the 256 KB that the runtime reads in one system call.
//
// Pieces are cut at line breaks, with no regard to quotes. A cut inside a quoted cell leaves a
// quote open in the piece before it, so if every piece can be read, they were all cut between rows.
pub fn read_file<E: Copy>(
  catalog: Catalog,
  size: Size,
  piece_bytes: Size = 248 << 10,
  read_at: concurrent fn(Int, edit [u8]) -> Int fails E,
) -> List<Piece> {
  require piece_bytes > 0

  var head = List.filled(min(size, longest_overhang), u8(0))
  if read_at(0, edit head) != head.size { fail NotInPieces {} }
  format = Format.read(catalog, head)

  turn_bytes = piece_bytes * pieces_per_turn
  starts = List.filled_by(
    (size - format.header.size).ceil_div(turn_bytes),
    at => format.header.size + at * turn_bytes,
  )
  turns = cores.map(starts, first => {
    var buffer = List.filled(min(1 + piece_bytes + longest_overhang, size), u8(0))
    var rows = Rows.new(), pieces = List<Piece>()
    for start in first..min(first + turn_bytes, size) by piece_bytes {
      // The byte before the piece tells whether a row starts with it.
      left = size - (start - 1)
      edit window = buffer.first_items(left)
      if read_at(start - 1, edit window) != window.size { fail NotInPieces {} }
      from = next_line(window, 0, is_last: window.size == left)
      to = next_line(window, min(piece_bytes, window.size), is_last: window.size == left)
      pieces.push(format.read_piece(catalog, window[from..to], edit rows))
    }

    pieces
  })

  var pieces = List<Piece>()
  for turn in take turns { pieces.append(turn) }
  pieces
}

// Returns where the first line after offset `at` starts. `is_last` says that the file ends here.
fn next_line(window: [u8], at: Size, is_last: Bool) -> Size {
  if window[at..].find('\n') is some(distance) { return at + distance + 1 }
  if not is_last { fail NotInPieces {} }
  window.size
}

// The file can't be read in pieces, and only reading it whole can tell whether it has a mistake.
data NotInPieces {}

// `header` is all that comes before the first row.
type Format { header: Text, scanner: Scanner }

const line_endings = ascii_set("\r\n")

// Reads the header from the first bytes of the file.
fn Format.read(catalog: Catalog, bytes: [u8]) -> Format {
  mark = "\u{feff}"
  start = bytes.skip(if bytes.starts_with(mark) { mark.size } else { 0 }, line_endings)
  size = bytes[start..].find('\n') else fail NotInPieces {}
  header = bytes[..start + size + 1].utf8() else fail NotInPieces {}
  columns = Columns.of(open_table(header, required, optional).names)
  Format { header, scanner: Scanner.new(catalog, columns) }
}

// Reads some whole rows. `rows` is empty, and is only passed in for its room.
fn Format.read_piece(self, catalog: Catalog, bytes: [u8], edit rows: Rows) -> Piece {
  scanned = @scanner.scan(catalog, bytes, edit rows)
  if scanned < bytes.size {
    rest = bytes[scanned..].utf8() else fail NotInPieces {}
    read_table(catalog, "{@header}{rest}", edit rows)
  }

  rows.take_piece()
}

// Reads rows that are written in any way, or says what's wrong with one.
fn read_table(catalog: Catalog, text: Str, edit rows: Rows) {
  var reader = open_table(text, required, optional)
  columns = Columns.of(reader.names)
  while reader.next() {
    name = reader.row[columns.product]
    (date, units, delay) = usual_cells(columns, reader.row) else decode_cells(reader)
    product = catalog.position(name)
      else fail mistake_at(reader.line, "\"{name}\" isn't in the products file")
    rows.add(date, product, units, delay)
  }
}

// Reads a row that's written in the usual way, several times faster than `decode_cells` does.
fn usual_cells(columns: Columns, row: [Text]) -> (time.Date, u32, u16?)? {
  date = try time.Date.parse(row[columns.date])
  units = try u32.of(try row[columns.units].parse_digits(10))
  var delay: u16? = none
  if columns.delay is some(column) and not row[column].is_empty() {
    delay = try u16.of(try row[column].parse_digits(10))
  }

  (date, units, delay)
}

// Reads any other row, or says what's wrong with it.
fn decode_cells(reader: csv.Reader) -> (time.Date, u32, u16?) {
  row = reader.decode<DemandRow>(csv.RecordOptions { allow_missing: optional })
  (row.date, row.units, row.delay_days)
}
