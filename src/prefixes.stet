// Reads prefixes.csv, and refuses it if it doesn't fit the case's pages.
import csv
import ./lists { Refusal, Scan }
import ./rows { read_list }
import ./stamps { Prefix, Prefixes }

data PrefixRow { prefix: Prefix }

PrefixRow is csv.Csv

pub fn read_prefixes<E>(
  read_file: fn(Str) -> Text fails E,
  has_file: fn(Str) -> Bool fails E,
) -> Prefixes {
  if not has_file("prefixes.csv") { return Prefixes([]) }
  Prefixes(read_list("prefixes.csv", read_file, (take row: PrefixRow) => row.prefix))
}

pub fn refuse_wrong_prefixes(prefixes: Prefixes, originals: [Scan], inserts: [Scan]) {
  refuse_unused(prefixes, originals, inserts)
  refuse_unlisted(prefixes, originals)
  refuse_unlisted(prefixes, inserts)
}

fn refuse_unused(prefixes: Prefixes, originals: [Scan], inserts: [Scan]) {
  var used = Set<Text>()
  for scan in originals { used.add(scan.stamp.place.prefix) }
  for scan in inserts { used.add(scan.stamp.place.prefix) }
  if prefixes.first_outside(used) is some(prefix) {
    fail Refusal { message: "prefixes.csv: no page has the prefix \"{prefix}\"" }
  }
}

// A forgotten volume would be read as one page with many suffixes, which can hide its gaps.
fn refuse_unlisted(prefixes: Prefixes, scans: [Scan]) {
  for scan in scans {
    volume = prefixes.volume_like(scan.stamp) else continue
    fail Refusal {
      message: "prefixes.csv: the prefix of {scan.stamp} isn't listed, "
        + "though \"{volume}\" is and only its numbers differ",
    }
  }
}
