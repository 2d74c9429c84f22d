test "a name that ends in .dst asks for DST, in any letter case" {
  expect Format.for_path("a.dst/Rose.dst.DsT") == :dst("Rose.dst")
  expect Format.for_path(".dst") == :dst("")
  expect Format.for_path(concat([[u8(0xE9)], "a.dst"])) == :dst("\u{fffd}a")
  expect Format.for_path(each("dst", "a/dst", "a.dst/b", "a.dst.txt", "a.dsts", "a.")) == :text
}

test "a folder that's named like another machine's format doesn't count" {
  expect Format.for_path("a.pes/b") == :text
  expect Format.for_path("a.dst/b.PES") fails OtherFormat { extension: "pes" }
}
