// The supplied table that says which kinds of trade affect prices, and which only volume.
import csv
import settings
import ./bars { Effect }
import ./trades { Kind }

pub type Affects = prices | volume

pub data Kinds { listed: Map<Kind, Affects> = Map() }

data Row is csv.Csv { kind: Kind, affects: Affects }

pub fn parse(text: Str) -> Kinds fails settings.Invalid {
  rows = csv.decode<Row>(text, ',') catch e { fail settings.invalid("--kinds", "{e}") }
  if rows.is_empty() { fail settings.invalid("--kinds", "the table has no rows") }

  var listed = Map<Kind, Affects>()
  for row in rows {
    if listed.has(row.kind) {
      fail settings.invalid("--kinds", "{row.kind} is listed twice")
    }

    listed[row.kind] = row.affects
  }

  Kinds { listed }
}

pub fn Kinds.effect(self, kind: Kind) -> Effect {
  claim (result is :prices) == (@listed.get(kind) is some(:prices))
  claim (result is :unknown) == not @listed.has(kind)

  match @listed.get(kind) {
    some(:prices) => :prices
    some(:volume) => :volume
    none => :unknown
  }
}
