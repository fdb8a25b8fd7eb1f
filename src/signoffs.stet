// Reads who signed which holds on an earlier export's sheet.
import csv
import json
import ./holds { HoldKey, Name, Signature }
import ./lists { Refusal }
import ./memory { Memory, Offered, memory_name }
import ./review { Reason }
import ./rows { read_list }
import ./stamps { Prefixes, Spelling }

pub data Earlier {
  memory: Memory = Memory { families: [] },
  signatures: Map<HoldKey, Signature> = Map(),
}

// Nobody edits what an export remembers, so a fault there isn't a mistake in a list.
pub data Damaged { message: Text }

// These are plain text, since a row that isn't signed is skipped whatever it has.
type SheetCells { document: Text, stamp: Text, reason: Text, by: Text, note: Text = "" }

SheetCells is csv.Csv

pub fn read_earlier<E>(read_file: fn(Str) -> Text fails E, prefixes: Prefixes) -> Earlier {
  text = read_file(memory_name)
  memory = json.decode<Memory>(text) catch e { fail Damaged { message: "{memory_name}: {e}" } }
  offered = memory.offered(prefixes, _ => true)
  rows = read_list(
    "signoffs.csv",
    read_file,
    (take each: SheetCells) => each.signed(offered, prefixes),
    csv.RecordOptions { allow_missing: ["note"], trim_cells: true, unescape_formulas: true },
  )

  var signatures = Map<HoldKey, Signature>()
  for row in take rows {
    (key, signature) = row else continue
    _ = signatures.get_or_insert(key, signature)
  }

  Earlier { memory, signatures }
}

// Returns none if nobody signed the row.
fn SheetCells.signed(take self, offered: Offered, prefixes: Prefixes) -> (HoldKey, Signature)? {
  by = try Name.of(@by)
  if @key(prefixes) is some(key) and offered.has(key) {
    return (key, Signature { by, note: @note })
  }

  fail Refusal {
    message: "the earlier export didn't offer \"{@document},{@stamp},{@reason}\" to sign",
  }
}

fn SheetCells.key(self, prefixes: Prefixes) -> HoldKey? {
  document = try (try Spelling.read(@document)).place(prefixes)
  stamp = try (try Spelling.read(@stamp)).place_beside(document)
  HoldKey { document, stamp, reason: try Reason.from_name(@reason) }
}
