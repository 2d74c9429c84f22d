// The lemmas that convert's proof uses.
part of converting

// What merging says of the placed points is true of the new design, which goes to those it kept.
proof fn merging_carries_over(
  conversion: Conversion,
  original: Design,
  scale: Scale,
  placed: [Point],
  mergeable: [Bool],
  kept: [Bool],
  limits: Limits,
) {
  require conversion.indexes.size == kept.size == original.commands.size == placed.size - 1
  require every i, point in placed { is_rounded(point, original.positions[i], scale) }
  require every i, found in mergeable { found == may_go(original.commands, i) }
  require is_well_merged(kept, mergeable, placed[1..], limits)
  require every i, index in conversion.indexes {
    if index is some(j) {
      kept[i]
        and j < conversion.design.commands.size
        and if original.commands[i] is :move(_, _) {
          conversion.design.positions[j + 1] == placed[i + 1]
        }
    } else {
      not kept[i] and mergeable[i]
    }
  }

  claim conversion.merges_only_tiny_stitches(original, scale, limits)
  claim conversion.merges_tiny_stitches(original, limits)

  // What's kept on each side of a merged stitch is sewn, so it ends at its placed point.
  prove every b in 0..kept.size {
    every a in 0..b - 1 {
      if conversion.keeps_in_a_row(a, b) {
        may_go(original.commands, a + 1)
          and may_go(original.commands, b - 1)
          and conversion.end_of(a) == placed[a + 1]
          and conversion.end_of(b) == placed[b + 1]
      }
    }
  }
}

// Up to a thread's first stitch, only jumps are written.
proof fn stays_unsewn(conversion: Conversion, original: Design, scale: Scale, at: Size) {
  require at < conversion.indexes.size == original.commands.size
  require conversion.keeps_register(original, scale)
  require conversion.keeps_run_ends(original)
  require conversion.adds_only_pieces(original)
  require every i, index in conversion.indexes {
    index is not none or original.commands[i].is_sewn()
  }

  claim if is_unsewn(original.commands, at) {
    conversion.indexes[at] is some(j) and is_unsewn(conversion.design.commands, j)
  }

  if at > 0 { stays_unsewn(conversion, original, scale, at - 1) }
  if is_unsewn(original.commands, at) and conversion.indexes[at] is some(last) {
    jumps_sew_nothing(conversion.design.commands, count_written(conversion.indexes[..at]), last)
  }
}
