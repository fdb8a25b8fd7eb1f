import cli
import io
import system
import ./documents
import ./lists

// Remodels a case of stamped pages as documents in families.
data Options {
  case: cli.File,  // the folder that holds the case's lists
}

Options is cli.Cli { case as "CASE" }

fn report_error(exit_code: u8, message: Str) -> u8 {
  io.report(exit_code, "families: {system.unquoted_line(message)}")
}

fn main() -> u8 {
  options = cli.read<Options>("families") catch e { return cli.report(e) }
  folder = options.case.path()
  current = documents.remodel(lists.read_case(name => io.read_text("{folder}/{name}"))) catch e {
    return match e {
      lists.Refusal(refusal) => report_error(1, refusal.message)
      io.Error(reason) => report_error(2, "{reason}")
    }
  }

  Console.print(current.size.with_noun("document", "documents"))
  0
}
