// The digest by which an officer says which draft they reviewed. It guards against slips, and isn't
// secret.
import codec
import json
import sha256
import ./calendar { Quarter }
import ./reports { PieceLine }
import ./tally { Tally }

// Covers each line as it's shown. The order of the lines mustn't count, since a later upload can
// change the order in which a calculation finds the same ones.
pub fn digest_of(quarter: Quarter, number: Int, revision: Int, lines: Tally) -> Text {
  var hashes = lines.pieces.map((piece, usages) => hash(json.encode(PieceLine.of(piece, usages))))
  hashes.sort()
  hash("{quarter} {number} {revision} {hashes.join(" ")}")
}

fn hash(text: Str) -> Text { codec.hex(sha256.sha256(text)) }
