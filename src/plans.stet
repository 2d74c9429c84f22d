// A plan is the design that the machine will sew, with what the summary says of how it was made.
import ./centering { Centered }
import ./converting { Conversion }
import ./designs { Design }
import ./machines { Machine, keeps_move_limits }
import ./scaling { Scale }
import ./starts { Start }
import ./threads { starts_thread }

// Where the needle is when the machine starts.
pub type Needle = moved_to(Start) | at_hoop_center

pub data Plan {
  design: Design,
  needle: Needle,
  merged_stitches: Int,
  added_moves: Int,      // to divide long ones
  collapsed_locks: Int,  // which shrank to no length
}

// Converts a design, which is then sewn from a start that's found by hand.
pub fn Plan.new(original: Design, scale: Scale, machine: Machine) -> Plan {
  conversion = converting.convert(original, scale, machine)
  kept = conversion.indexes.count(index => index is not none)
  Plan {
    needle: :moved_to(Start.for_path(conversion.design.positions, machine.limits)),
    merged_stitches: original.commands.size - kept,
    added_moves: conversion.design.commands.size - kept,
    collapsed_locks: collapsed_lock_count(original, conversion),
    design: conversion.design,
  }
}

// Has the design begin with a jump from the hoop's center.
pub fn Plan.center(edit self, machine: Machine) {
  proved require keeps_move_limits(@design.commands, machine.limits)

  Centered { design, jump_pieces } = centering.center(@design, machine)
  @design = design
  @needle = :at_hoop_center

  // As with any move, only the pieces that lead up to its last one count as added.
  if jump_pieces > 1 { @added_moves += jump_pieces - 1 }
}

// A lock that starts its thread has no hole behind it, so its length doesn't help it hold.
fn collapsed_lock_count(original: Design, conversion: Conversion) -> Int {
  var count = 0
  for at, command in original.commands {
    if command is :move(:lock, offset) and offset.length_squared() > 0 {
      if starts_thread(original.commands, at) { continue }
      index = conversion.indexes[at] else panic("a lock is never merged")
      if conversion.design.commands[index].offset().length_squared() == 0 { count += 1 }
    }
  }

  count
}
