// Data that earlier builds saved, which is in test/support.
import server/scenarios
import ../main { with_saved_data }
import ./helpers/people { new_officer }
import ./helpers/reviewing {
  accept, Acceptance, autumn, credits, file_draft, lines, review, summer,
}
import ./helpers/sending { air, aliases_path, set_aliases }

with scenarios

// A build that had no digests, and flagged no placeholders, saved this. It has the same uploads as
// `officer_with_summer`, but by "Unknown" of "?", and the original return at revision 3.
const before_digests = embed "../../test/support/before_digests/"

test "a placeholder that an earlier build filed is flagged, and needs no supplement" {
  with_saved_data(before_digests, () => {
    olga = new_officer()
    original = olga.get("{summer}/filings/0")
    expect lines(original) == ["Aria wxyz 2 1200"]
    expect original.json_at("pieces.0.piece.composers") == `[{"name":"Unknown","society":"?"}]`
    expect olga.get("{summer}/audit").json_at("balanced") == "true"

    next = olga.get("{summer}/draft")
    expect lines(next).is_empty() and next.int_at("flags.size") == 1
    expect next.text_at("flags.0.problem") == "no_composer_name"
    expect next.int_at("flags.0.seconds") == 1200
    expect original.text_at("pieces.0.problem") == "no_composer_name"
  })
}

// A build that had no shares saved this. The original return has two airings of "Aria", by
// "A. Writer" of "BMI" and "Unknown" of "?". That build showed this draft for a third.
const before_shares = embed "../../test/support/before_shares/"

const noted_draft = Acceptance {
  quarter: "2026-Q3",
  number: 1,
  revision: 4,
  digest: "884e18ae170975b6bc609604f23dcb09ae25f5fba87fd16edf724d706869b4bb",
}

test "a return from before there were shares has statements, and its draft's digest is good" {
  with_saved_data(before_shares, () => {
    olga = new_officer()
    expect lines(olga.get("{summer}/filings/0")) == ["Aria wxyz 2 1200"]
    expect credits(olga, "{summer}/filings/0") == ["BMI 600.0000", "UNKNOWN 600.0000"]
    expect review(olga, summer) == noted_draft
    expect accept(olga, noted_draft).status() == 201
    expect credits(olga, "{summer}/filings/1") == ["BMI 300.0000", "UNKNOWN 300.0000"]
    expect olga.get("{summer}/audit").json_at("balanced") == "true"
  })
}

test "an alias leaves alone a return from before there were any" {
  with_saved_data(before_shares, () => {
    olga = new_officer()
    expect olga.get(aliases_path).body == `{"aliases":[]}`
    set_aliases(olga, [("BMI", "PRS")])
    expect credits(olga, "{summer}/filings/0") == ["BMI 600.0000", "UNKNOWN 600.0000"]
    expect credits(olga, "{summer}/draft") == ["BMI 300.0000", "UNKNOWN 300.0000"]

    _ = air(olga, "acme/concert", "2026-10-05", 600)
    expect credits(olga, "{autumn}/draft") == ["PRS 300.0000", "UNKNOWN 300.0000"]
  })
}

// A build in which a quarter kept each name's society saved this. Its pieces are those of
// `send_solos`, of "P.R.S.". The original has a/x on July 6. Then "P.R.S." was given to "PRS", and
// number 1 filed a/y on July 7 and a/x on July 8.
pub const before_pieces = embed "../../test/support/before_pieces/"

test "a filing that kept its names reads as it did, and its pieces stay as it divided them" {
  with_saved_data(before_pieces, () => {
    olga = new_officer()
    expect credits(olga, "{summer}/filings/1") == ["P.R.S. 200.0000"]

    _ = air(olga, "a/y", "2026-07-07", 60)
    _ = air(olga, "a/z", "2026-07-09", 100)
    expect credits(olga, "{summer}/draft") == ["P.R.S. -40.0000", "PRS 100.0000"]
    expect file_draft(olga, summer).credits == ["P.R.S. -40.0000", "PRS 100.0000"]
    expect credits(olga, "{summer}/filings/0") == ["P.R.S. 100.0000"]
    expect credits(olga, "{summer}/filings/1") == ["P.R.S. 200.0000"]
  })
}
