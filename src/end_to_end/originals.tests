// The original is never replaced, however it comes in.
import file_details
import server/scenarios { main_host, read_file, read_file_bytes, run_command, write_file }
import ../helpers { dst_file, list_of }
import ./tool {
  converted_leaf, leaf, leaf_header, leaf_options, printed_list, refusal, required_options,
  with_tool,
}

type SomeBytes = List<u8> where it.size > 0

test "the original is never replaced" with scenarios {
  with_tool(() => {
    expect run_command("leaf {leaf_options} -o ./leaf")
      == refusal(2, "--out would replace the original list")
    expect read_file("leaf") == leaf
  })
}

test "an original that comes by standard input, after its title, isn't replaced" with scenarios {
  commands = "stitch 0 0, stitch 30 0, stitch 0 20"
  summary = """
    Size: 3.00 x 2.00 mm
    Start the needle at x -1.50 mm, y -1.00 mm from the hoop's center
    3 stitches, 0 jumps, 0 cuts, 0 color changes
    Merged 0 tiny stitches, and added 0 moves to divide long ones
    Sewing time: about 0:00:00 at 800 stitches a minute
    Thread: 0.005 m
      (no color)  0.005 m

    """
  with_tool(() => {
    write_file("in", "# Leaf\n{list_of(commands)}")
    expect run_command("{required_options} --width 6mm -o in", input: list_of(commands))
      == refusal(2, "--out would replace the original list")
    expect read_file("in") == "# Leaf\n{list_of(commands)}"
    expect run_command("in {required_options}") == printed_list(commands, summary)
  })
}

test "whatever comes by standard input, a file that ends with it is kept" (
  skipped: List<u8>,
  drawn: SomeBytes,
) with scenarios {
  input = each(drawn, copy leaf.bytes, dst_file(leaf_header, "000003 000503 0000f3"))
  (operand, out) = each(("", "in"), ("-", "in.dst"))
  with_tool(() => {
    write_file(out, skipped + input)
    expect run_command("{operand} {leaf_options} -o {out}", input: input)
      == refusal(2, "--out would replace the original list")
    expect read_file_bytes(out) == skipped + input
  })
}

test "a file that doesn't end with all of standard input is replaced" with scenarios {
  older: Text = each("", leaf[1..], "{leaf}\n", "S{leaf[1..]}", converted_leaf)
  with_tool(() => {
    write_file("new", older)
    expect run_command("{leaf_options} -o new", input: leaf).exit_code == 0
    expect read_file("new") == converted_leaf
  })
}

test "a copy is replaced if the original was named, or if it can't be read" with scenarios {
  (operand, mode) = each(("leaf", 0o600), ("-", 0o200))
  with_tool(() => {
    write_file("new", leaf)
    file_details.chmod("new", mode)
    expect run_command("{operand} {leaf_options} -o new", input: leaf).exit_code == 0
    expect read_file("new") == converted_leaf
  })
}

test "a failing disk doesn't let an original be replaced" with scenarios {
  with_tool(() => {
    main_host().edit_disk(disk => { disk.failing_calls = [each(0..3)] })
    expect run_command("{leaf_options} -o leaf", input: leaf).exit_code == 3
    expect read_file("leaf") == leaf
  })
}

test "empty input isn't taken for the end of --out" with scenarios {
  with_tool(() => {
    expect run_command("{leaf_options} -o leaf") == refusal(1, "the list has no stitches")
    expect read_file("leaf") == leaf
  })
}
