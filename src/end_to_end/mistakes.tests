// Lists that are damaged, or that have a mistake which could mislead the new platform.
import server/scenarios { CommandResult, read_file, run_command, write_file }
import /src/main { with_case }
import ./machine { ListFile, add_rows, damage, exported, text_of, write_case }

test "a field can't pass for one of the load file's own columns" with scenarios {
  with_case(() => {
    add_rows(:precedence, "Status,cleared,other")
    expect run_command("case out") == CommandResult {
      exit_code: 1,
      stderr: "families: precedence.csv: the load file already has a column Status\n",
    }
  })
}

test "two fields can't differ only in letter case" with scenarios {
  with_case(() => {
    add_rows(:precedence, "access,Privileged,other")
    expect run_command("case out") == CommandResult {
      exit_code: 1,
      stderr: "families: precedence.csv: the load file already has a column access\n",
    }
  })
}

test "stray quotes in two notes can't hide a confidential marking" with scenarios {
  with_case(() => {
    write_case("A1 A2", breaks: "A1")
    write_file(
      "case/markings.csv",
      """
        stamp,field,marking,note
        A1,Access,Open,"see page 2
        A2,Access,Secret,margin is 2"
        A2,Access,Open,
        """,
    )
    expect run_command("case out") == CommandResult {
      exit_code: 1,
      stderr: "families: markings.csv: a cell has a line break in it, perhaps from a stray quote, "
        + "on line 2\n",
    }

    expect read_file("out/documents.dat") is none
  })
}

test "no list can have a line break in a cell" with scenarios {
  list = each(ListFile.all)
  with_case(() => {
    text = text_of(list.path())
    write_file(list.path(), "{text.cut('\n').0},\"note\n{text}\"")
    expect run_command("case out") == CommandResult {
      exit_code: 1,
      stderr: "families: {list.name}.csv: a cell has a line break in it, "
        + "perhaps from a stray quote, on line 1\n",
    }
  })
}

test "a damaged list is exported or refused, and never crashes the program" (
  list: ListFile,
  position: u16,
  new_byte: u8?,
) with scenarios {
  with_case(() => {
    add_rows(:blackouts, "A2,1,2,3,4,Name")
    is_text = damage(list.path(), position, new_byte)
    exit_code = run_command("case out").exit_code
    expect if is_text { exit_code is 0 | 1 } else { exit_code == 2 }
    expect (read_file("out/documents.dat") is not none) == (exit_code == 0)
  })
}
