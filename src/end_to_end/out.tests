// Saving with --out, and the names that it may have.
import server/scenarios {
  CommandResult, check_all_or_nothing, check_concurrent, read_file, run_command, start_command,
  write_file,
}
import ../helpers { list_of }
import ./tool { converted_leaf, leaf_options, leaf_summary, refusal, required_options, with_tool }

test "--out saves the list" with scenarios {
  with_tool(() => {
    expect run_command("leaf {leaf_options} -o new") == CommandResult { stderr: leaf_summary }
    expect read_file("new") == converted_leaf
  })
}

test "whatever fails, the saved list is the old one or the new one" with scenarios {
  with_tool(() => {
    write_file("new", "an older list")
    check_all_or_nothing("leaf {leaf_options} -o new")
  })
}

test "two runs that save to one file don't mix their lists" with scenarios {
  command = "leaf {leaf_options} -o new"
  with_tool(() => check_concurrent(command, "{command} --width 2in"))
}

test "a reader that goes away ends the tool with 141" with scenarios {
  with_tool(() => {
    process = start_command("leaf {leaf_options}")
    process.close_output()
    expect process.wait_for_exit(1m) == 141
  })
}

test "a PES file isn't turned into text" with scenarios {
  with_tool(() => {
    write_file("Rose.PES", "#PES0001")
    input = list_of("stitch 0 0, stitch 30 0, stitch 0 20")
    expect run_command("{required_options} -o Rose.PES", input: input)
      == refusal(2, "--out ends in .pes, but only text and DST can be written")
    expect read_file("Rose.PES") == "#PES0001"
  })
}

test "another machine's format is refused in any letter case, before anything is read" (
  capitals: [Bool; 3],
  exists: Bool,
) with scenarios {
  format = each("pes", "pec", "jef", "sew", "exp", "hus", "vip", "vp3", "xxx")
  var out: Text = each(".", "rose.", "rose.dst.")
  for at, is_capital in capitals {
    out.add(if is_capital { format[at..=at].upper_ascii() } else { format[at..=at] })
  }

  with_tool(() => {
    if exists { write_file(out, "an older file") }
    before = read_file(out)
    for file in ["leaf", "missing"] {
      expect run_command("{file} {leaf_options} -o {out}")
        == refusal(2, "--out ends in .{format}, but only text and DST can be written")
    }

    expect read_file(out) == before
  })
}

test "a name that only looks like another format's gets text" with scenarios {
  out = each("pes", "grapes", "rose.pest", "rose.pes.txt")
  with_tool(() => {
    expect run_command("leaf {leaf_options} -o {out}").exit_code == 0
    expect read_file(out) == converted_leaf
  })
}
