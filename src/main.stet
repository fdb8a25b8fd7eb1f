// families CASE OUT [--reviewed EARLIER]
//
// Reads the lists in the folder CASE, and writes the export to the new folder OUT. It honors the
// sign-offs in the export EARLIER.
import cli
import file_trees
import io
import system
import ./export
import ./lists { Refusal }
import ./reading { read_case }
import ./remodeling { remodel }
import ./signoffs { Damaged, Earlier, read_earlier }

// Remodels a case of stamped pages as documents in families, and writes their load files.
data Options {
  case: cli.File,       // the folder that holds the case's lists
  out: cli.File,        // the folder to create for the export
  reviewed: cli.File?,  // an earlier export, whose signoffs.csv reviewers have signed
}

Options is cli.Cli {
  case as "CASE", out as "OUT", reviewed as "--reviewed EARLIER"
}

data NotSaved { reason: Text }

// Whatever is saved is the export of a case that was read and remodeled, with nothing changed on
// the way. This joins the claims of reading.stet, remodeling.stet and export.stet.
claim before save(_, saved) {
  any read_case(_, _) returned case {
    any remodel(given, _) returned remodeled {
      given == case and any export.files(exported, precedence) returned files {
        exported == remodeled and precedence == case.precedence and files == saved
      }
    }
  }
}

claim never uses files except [io.exists, io.is_within, io.read_text, save]

fn run(folder: Path, out: Path, reviewed: Path?) {
  claim if succeeds { save returned _ }

  // The only sign-offs are those that were read from the earlier export.
  claim before remodel(_, given) {
    if reviewed is none {
      given.signatures.is_empty()
    } else {
      any read_earlier(_, _) returned found { identical(found, given) }
    }
  }

  case = read_case(name => io.read_text("{folder}/{name}"), name => io.exists("{folder}/{name}"))
  earlier = if reviewed is some(path) {
    read_earlier(name => io.read_text("{path}/{name}"), case.prefixes)
  } else {
    Earlier {}
  }

  remodeled = remodel(case, earlier)
  files = export.files(remodeled, case.precedence)
  if reviewed is some(path) { refuse_inside(out, path) }
  save(out, files) catch e { fail NotSaved { reason: "{e}" } }

  // The exit code says whether there's an export, so a lost summary mustn't change it.
  io.write_stdout("{export.summary(remodeled, is_reviewed: reviewed is not none)}\n") catch e {
    Log.line("families: the export was written, but its summary wasn't printed: {e}")
  }
}

// Even a new folder would be a change to the earlier export.
fn refuse_inside(out: Path, earlier: Path) {
  is_inside = io.is_within(out, earlier) catch e { fail NotSaved { reason: "{e}" } }
  if is_inside {
    fail NotSaved { reason: "that would change the earlier export" }
  }
}

// The folder appears whole or not at all, so load files are never seen without their review list.
fn save(out: Path, files: [export.File]) {
  options = system.TreeOptions { max_total_bytes: Size.largest(), mode: 0o666 }
  file_trees.save_tree_with(out, options, (edit tree) => {
    for file in files { tree.add_file(file.name, fill: add => add(file.text)) }
  })
}

fn report_error(exit_code: u8, message: Str) -> u8 {
  io.report(exit_code, "families: {system.unquoted_line(message)}")
}

fn main() -> u8 {
  options = cli.read<Options>("families") catch e { return cli.report(e) }
  run(options.case.path(), options.out.path(), options.reviewed?.path()) catch e {
    return match e {
      Refusal(refusal) => report_error(1, refusal.message)
      io.Error(failure) => report_error(2, "{failure}")
      Damaged(damage) => report_error(2, damage.message)
      NotSaved(failure) => report_error(3, "can't create {options.out}: {failure.reason}")
    }
  }

  0
}
