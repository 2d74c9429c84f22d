// Reading and writing DST files.
import server/scenarios {
  CommandResult, check_all_or_nothing, read_file, read_file_bytes, run_command, write_file,
}
import ../helpers { dst_file, list_of }
import ./tool {
  converted_leaf, leaf, leaf_header, leaf_options, printed_list, refusal, required_options,
  with_tool,
}

test "a DST file is converted, whatever its name" with scenarios {
  records = "000003 000503 005003 00c483 00c483 00c483 000003 000007 0000c3 810003 002003 0000f3"
  converted = "color 1, stitch 0 0, stitch 15 0, stitch 0 -15, cut, jump 14 0, jump 13 0, "
    + "jump 14 0, stitch 0 0, stitch 20 0, stitch 20 0, color 2, stitch 1 1, stitch 0 13"
  summary = """
    Size: 19.40 x 3.00 mm
    Start the needle at x -9.70 mm, y 1.50 mm from the hoop's center
    8 stitches, 3 jumps, 1 cut, 1 color change
    Merged 0 tiny stitches, and added 1 move to divide long ones
    Sewing time: about 0:00:36 at 800 stitches a minute
    Thread: 0.017 m
      1  0.014 m
      2  0.003 m

    """
  with_tool(() => {
    write_file("leaf.bin", dst_file(leaf_header, "{records} 808080"))
    expect run_command("leaf.bin {required_options} --step 0.2mm")
      == printed_list(converted, summary, step: "0.2mm")
  })
}

test "a text list is read as text, whatever its name" with scenarios {
  with_tool(() => {
    write_file("leaf.dst", leaf)
    expect run_command("leaf.dst {leaf_options}").stdout == converted_leaf
  })
}

test "a DST file that can't be sewn is refused" with scenarios {
  (records, message) = each(
    ("000003 000503 005003", "the DST file has no end record"),
    ("000003 000543 0000f3", "record 2: sequins aren't supported"),
    ("000001 0000f3", "record 1: the two lowest bits of its third byte have to be 1"),
    ("0000f3", "the list has no stitches"),
  )
  with_tool(() => {
    write_file("short.dst", dst_file(leaf_header, records))
    expect run_command("short.dst {required_options}") == refusal(1, message)
  })
}

test "a list is saved as DST, and read back" with scenarios {
  options = "{required_options} --max-stitch 12.1mm"
  original = "color Gold, jump 40 -5, lock 0 0, lock 4 0, stitch 121 0, stitch 0 -121, "
    + "stitch -85 85, lock -4 0, cut, color Navy blue, jump -100 60, stitch 0 0, stitch 14 41, cut"
  header = "LA:badge           \rST:     17\rCO:  1\r+X:  165\r-X:   24\r+Y:   60\r-Y:  126\r"
    + "AX:-   10\rAY:+   60\rMX:+    0\rMY:+    0\rPD:******\r\u{1a}"
  records = "958583 000003 010103 050507 505013 82822b 020203 000083 000083 000083 0000c3 "
    + "2658ab 000003 5a5623 000083 000083 000083 0000f3"
  read_back = "color 1, jump 40 -5, stitch 0 0, stitch 4 0, stitch 121 0, stitch 0 -121, "
    + "stitch -85 85, stitch -4 0, cut, color 2, jump -100 60, stitch 0 0, stitch 14 41, cut"
  summary = """
    Size: 18.90 x 18.60 mm
    Start the needle at x -7.05 mm, y 3.30 mm from the hoop's center
    8 stitches, 2 jumps, 2 cuts, 1 color change
    Merged 0 tiny stitches, and added 0 moves to divide long ones
    Sewing time: about 0:00:41 at 800 stitches a minute
    Thread: 0.041 m

    """
  with_tool(() => {
    expect run_command("-o badge.dst {options}", input: list_of(original))
      == CommandResult { stderr: "{summary}  Gold       0.037 m\n  Navy blue  0.004 m\n" }
    expect read_file_bytes("badge.dst") == dst_file(header, records)
    expect run_command("badge.dst {options}")
      == printed_list(read_back, "{summary}  1  0.037 m\n  2  0.004 m\n")
  })
}

test "whatever fails, the saved DST file is the old one or the new one" with scenarios {
  with_tool(() => {
    write_file("new.dst", "an older file")
    check_all_or_nothing("leaf {leaf_options} -o new.dst")
  })
}

test "a machine that DST can't describe is refused, by its option" with scenarios {
  (options, message) = each(
    ("--step 0.1mm --max-stitch 7mm --max-jump 12.7mm", "--max-jump can be at most 12.1mm"),
    ("--step 0.1mm --max-stitch 12.100001mm", "--max-stitch can be at most 12.1mm"),
    ("--step 0.1mm --max-stitch 0.5in --max-jump 7mm", "--max-stitch can be at most 12.1mm"),
    ("--step 0.099999mm --max-stitch 7mm", "--step has to be 0.1mm"),
    ("--step 10mm --max-stitch 7mm", "--step has to be 0.1mm"),
  )
  with_tool(() => {
    expect run_command(
      "-o a.dst {options} --hoop 100x100mm",
      input: list_of("stitch 0 0, stitch 30 0"),
    ) == refusal(2, "{message} for a DST file")
    expect read_file_bytes("a.dst") is none
  })
}

test "a name's last ending asks for DST, whose step is checked before anything is read"
    with scenarios {
  with_tool(() => {
    expect run_command("missing -o a.pes.DST --step 0.2mm --max-stitch 13mm --hoop 100x100mm")
      == refusal(2, "--step has to be 0.1mm for a DST file")
    expect read_file_bytes("a.pes.DST") is none
  })
}

test "DST's step and limits may be given in inches" with scenarios {
  with_tool(() => {
    expect run_command("leaf -o a.dst --step 1/254in --max-stitch 121/254in --hoop 4x4in").exit_code
      == 0
  })
}

test "a design that doesn't fit the header leaves the older file alone" with scenarios {
  with_tool(() => {
    write_file("a.dst", "an older file")
    expect run_command("-o a.dst {required_options}", input: leaf + "color Red\n".repeat(1000))
      == refusal(1, "the design has 1,000 color changes, but a DST file holds 999")
    expect read_file("a.dst") == "an older file"
  })
}

test "a jump that's divided in three gets a warning, and reads back with a cut" with scenarios {
  original = "stitch 0 0, stitch 15 0, jump 90 0, stitch 0 0, stitch 0 15, jump -50 0, stitch 0 0, "
    + "stitch 0 15"
  read_back = "color 1, stitch 0 0, stitch 30 0, cut, jump 60 0, jump 60 0, jump 60 0, stitch 0 0, "
    + "stitch 0 30, jump -50 0, jump -50 0, stitch 0 0, stitch 0 30"
  summary = """
    Size: 21.00 x 6.00 mm
    Start the needle at x -10.50 mm, y -3.00 mm from the hoop's center
    6 stitches, 5 jumps, 1 cut, 0 color changes
    Merged 0 tiny stitches, and added 0 moves to divide long ones
    Sewing time: about 0:00:06 at 800 stitches a minute
    Thread: 0.019 m
      1  0.019 m
    Warning: 1 float over the longest stitch may snag

    """
  warning = "Warning: 1 row of jumps may make the machine cut the thread\n"
  with_tool(() => {
    input = list_of(original, step: "0.2mm")
    as_text = run_command("-o float.txt {required_options}", input: input)
    expect run_command("-o FLOAT.DST {required_options}", input: input)
      == CommandResult { stderr: as_text.stderr + warning }
    expect run_command("FLOAT.DST {required_options}") == printed_list(read_back, summary)
  })
}

test "a DST file's summary warns of floats, and then of rows of jumps" with scenarios {
  satin = "stitch 0 0, jump 70 0, stitch 69 2, jump -70 0, stitch -69 2"
  floats = "\nWarning: 2 floats over the longest stitch may snag\n"
  (ending, last_warning) = each(
    ("", ""),
    (
      ", jump 1 0, jump 1 0, jump 1 0, stitch 1 0",
      "Warning: 1 row of jumps may make the machine cut the thread\n",
    ),
  )
  with_tool(() => {
    saved = run_command("{required_options} -o satin.dst", input: list_of(satin + ending))
    expect saved.exit_code == 0 and saved.stdout == ""
    expect saved.stderr.ends_with(floats + last_warning)
  })
}
