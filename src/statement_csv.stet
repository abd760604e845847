// A statement as CSV, with a row for each line and station.
import ./calendar { Quarter }
import ./music { Composer }
import ./statements { Statement }

const header = "quarter,number,society,title,performer,composers,share,station,plays,seconds,credit"

pub fn csv_of(quarter: Quarter, number: Int, statement: Statement) -> Text {
  var csv = "{header}\r\n"
  for line in statement.pieces {
    piece = line.piece
    composers = piece.composers.map(described).join("; ")
    texts = [statement.society[..], piece.title, piece.performer else "", composers]
    start = "{quarter},{number},{texts.map(field).join(",")},{line.share}"
    for at in line.stations {
      csv.add("{start},{at.station},{at.plays},{at.seconds},{at.credit}\r\n")
    }
  }

  csv
}

fn described(composer: Composer) -> Text {
  "{composer.name else "?"} ({composer.society else "?"})"
}

// The csv library won't do, as it also quotes a field that starts with U+FEFF.
fn field(text: Str) -> Text {
  if not text.bytes.any(byte => byte is ',' | '"' | '\r' | '\n') { return text }
  "\"{text.replace("\"", "\"\"")}\""
}
