// families CASE OUT
//
// Reads the lists in the folder CASE, and writes the export to the new folder OUT.
import cli
import file_trees
import io
import system
import ./documents { remodel }
import ./export
import ./lists { Refusal, read_case }

// Remodels a case of stamped pages as documents in families, and writes their load files.
data Options {
  case: cli.File,  // the folder that holds the case's lists
  out: cli.File,   // the folder to create for the export
}

Options is cli.Cli { case as "CASE", out as "OUT" }

data NotSaved { reason: Text }

// Whatever is saved is the export of a case that was read and remodeled, with nothing changed on
// the way. This joins the claims of lists.stet, documents.stet and export.stet.
claim before save(_, saved) {
  any read_case(_, _) returned case {
    any remodel(given) returned remodeled {
      given == case and any export.files(exported, precedence) returned files {
        exported == remodeled and precedence == case.precedence and files == saved
      }
    }
  }
}

claim never uses files except [io.exists, io.read_text, save]

fn run(folder: Path, out: Path) {
  claim if succeeds { save returned _ }

  case = read_case(name => io.read_text("{folder}/{name}"), name => io.exists("{folder}/{name}"))
  remodeled = remodel(case)
  files = export.files(remodeled, case.precedence)
  save(out, files) catch e { fail NotSaved { reason: "{e}" } }

  // The exit code says whether there's an export, so a lost summary mustn't change it.
  io.write_stdout("{export.summary(remodeled)}\n") catch e {
    Log.line("families: the export was written, but its summary wasn't printed: {e}")
  }
}

// The folder appears whole or not at all, so load files are never seen without their review list.
fn save(out: Path, files: [export.File]) {
  options = system.TreeOptions { max_total_bytes: Size.largest(), mode: 0o666 }
  file_trees.save_tree_with(out, options, (edit tree) => {
    for file in files { tree.add_file(file.name, fill: add => add(file.text)) }
  })
}

fn report_error(exit_code: u8, message: Str) -> u8 {
  io.report(exit_code, "families: {system.unquoted_line(message)}")
}

fn main() -> u8 {
  options = cli.read<Options>("families") catch e { return cli.report(e) }
  run(options.case.path(), options.out.path()) catch e {
    return match e {
      Refusal(refusal) => report_error(1, refusal.message)
      io.Error(failure) => report_error(2, "{failure}")
      NotSaved(failure) => report_error(3, "can't create {options.out}: {failure.reason}")
    }
  }

  0
}
