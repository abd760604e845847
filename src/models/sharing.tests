// A plain model of how one piece is divided among societies. It shares no code with the server.

// How a composer's society is written, and who gets their share.
pub table Affiliation | sent: Str      | society: Str {
  ascap               | "ASCAP"        | "ASCAP"
  bmi                 | "BMI"          | "BMI"
  untidy_bmi          | " bMi\u{200b}" | "BMI"
  prs                 | "prs"          | "PRS"
  placeholder         | "n/a"          | "UNKNOWN"
  blank               | ""             | "UNKNOWN"
}

// The officer's table of aliases.
pub type Renaming = nothing | bmi_to_prs | prs_to_bmi | all_to_ascap | ascap_to_sesac

pub fn Renaming.entries(self) -> List<(Text, Text)> {
  match self {
    :nothing => []
    :bmi_to_prs => [("BMI", "PRS")]
    :prs_to_bmi => [("PRS", "BMI")]
    :all_to_ascap => [("BMI", "ASCAP"), ("PRS", "ASCAP")]
    :ascap_to_sesac => [("ASCAP", "SESAC")]
  }
}

pub fn look_up(name: Str, aliases: [(Text, Text)]) -> Text {
  aliases.first_where(alias => alias.0 == name)?.1 else name
}

pub type Weight = Int where 0 <= it <= 3
pub data Writer { affiliation: Affiliation, weight: Weight }
pub type Writers = List<Writer> where it.size <= 50

// Shares go by weight, and are rounded down, which may leave them short of 100. `extra` hundredths
// are added to the last.
pub type Extra = Int where 0 <= it <= 8
pub type Sharing = unsaid | weighted(extra: Extra) | first_only
pub data Credits { writers: Writers = [], sharing: Sharing = :unsaid }

// The share that's sent for each writer, in hundredths.
pub fn Credits.sent(self) -> List<Int?> {
  weights = max(@writers.sum(writer => Int(writer.weight)), 1)
  List.filled_by(@writers.size, index => match @sharing {
    :unsaid => none
    :first_only => if index == 0 { some(10_000) } else { none }
    :weighted(extra) => {
      added = if index == @writers.size - 1 { extra } else { 0 }
      some(min(10_000 * @writers[index].weight / weights + added, 10_000))
    }
  })
}

// Each society's share, which is handed out a hundredth at a time.
pub fn Credits.split(self, aliases: [(Text, Text)] = []) -> Map<Text, Int> {
  var shares = @sent().filter_map(share => share)
  if shares.is_empty() and not @writers.is_empty() {
    shares = List.filled(@writers.size, 0)
    for hundredth in 0..10_000 { shares[hundredth % @writers.size] += 1 }
  }

  if shares.size != @writers.size or not 9_995 <= shares.sum() <= 10_005 {
    return Map.of_pairs([("UNKNOWN", 10_000)])
  }

  var largest = 0
  for index, share in shares {
    if share > shares[largest] { largest = index }
  }

  while shares.sum() < 10_000 { shares[largest] += 1 }
  while shares.sum() > 10_000 { shares[largest] -= 1 }

  var split = Map<Text, Int>()
  for index, writer in @writers {
    society = look_up(writer.affiliation.society, aliases)
    for _ in 0..shares[index] { split.increment(society) }
  }

  split
}
