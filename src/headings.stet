// Which draft or filing a reply is about.
import format { Flat }
import json { Json }
import ./calendar { Quarter }
import ./state { Filing }

pub type Kind = original | supplement

pub data Heading is Json { quarter: Quarter, number: Int, kind: Kind, revision: Int }

pub fn Heading.of(quarter: Quarter, number: Int, revision: Int) -> Heading {
  Heading { quarter, number, kind: if number == 0 { :original } else { :supplement }, revision }
}

pub data FiledHeading is Json { heading: Flat<Heading>, accepted_by: Text, accepted_at: Moment }

pub fn FiledHeading.of(quarter: Quarter, number: Int, filing: Filing) -> FiledHeading {
  FiledHeading {
    heading: Flat(Heading.of(quarter, number, filing.revision)),
    accepted_by: filing.by,
    accepted_at: filing.at,
  }
}
