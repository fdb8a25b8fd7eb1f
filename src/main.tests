// Tests of the command itself: its exit codes, and how it saves. These, and those in end_to_end/,
// run the real main on a simulated machine.
import server/scenarios {
  CommandResult, check_all_or_nothing, check_concurrent, read_file, remove_file, run_command,
  write_file,
}
import ./end_to_end/machine { ListFile, write_case, write_list }

// Runs a test's commands on a machine that has a small case in the folder `case`.
pub fn with_case(scene: fn()) {
  scenarios.run(main, autostart: false, files: [], () => {
    write_case(
      "A3,3.tif,10,20 A1,1.tif,10,20 A2,2.tif,10,20",
      breaks: "A3",
      inserts: "A1.1,new.tif,10,20",
      rescans: "A2,again.tif,20,40",
      attachments: "A1,A3",
      markings: "A2,Access,Secret A3,Access,Open",
    )

    scene()
  })
}

test "a wrong command line exits with 2" with scenarios {
  with_case(() => {
    expect run_command(each("", "case", "case out more")).exit_code == 2
    expect read_file("out/documents.dat") is none
  })
}

test "a missing list exits with 2" with scenarios {
  with_case(() => {
    remove_file("case/rescans.csv")
    expect run_command("case out") == CommandResult {
      exit_code: 2,
      stderr: "families: \"case/rescans.csv\": no such file or folder\n",
    }
  })
}

test "a refused case exits with 1, and nothing is written" with scenarios {
  with_case(() => {
    write_list(:breaks, "B1")
    expect run_command("case out") == CommandResult {
      exit_code: 1,
      stderr: "families: breaks.csv: no page has the prefix of B1\n",
    }

    expect read_file("out/documents.dat") is none
  })
}

test "an earlier export is never overwritten" with scenarios {
  with_case(() => {
    write_file("out/review.csv", "the team's notes")
    expect run_command("case out")
      == CommandResult { exit_code: 3, stderr: "families: can't create out: it already exists\n" }
    expect read_file("out/review.csv") == "the team's notes"
    expect read_file("out/documents.dat") is none
  })
}

test "an export never overwrites a file, or the case itself" with scenarios {
  with_case(() => {
    write_file("notes", "the team's notes")
    expect run_command("case {each("notes", "case")}").exit_code == 3
    expect read_file("notes") == "the team's notes"
    expect read_file("case/blackouts.csv") == "{ListFile.blackouts.header}\n"
    expect read_file("case/documents.dat") is none
  })
}

test "whatever fails, the export is whole or absent" with scenarios {
  with_case(() => check_all_or_nothing("case out"))
}

test "of two runs at once, one makes the export" with scenarios {
  with_case(() => check_concurrent("case out", "case out"))
}
