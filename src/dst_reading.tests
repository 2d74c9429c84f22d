import ./dst_records { Action }
import ./helpers { design_of, dst_file }

// Reads records such as "jump 1 0" that have commas between them.
fn read(text: Str) -> Design {
  records = text.split_text(", ").map(line => {
    [action, dx, dy] = line.words().list() else panic("{line} isn't a record")
    Record {
      action: Action.from_name(action) else panic("{action} isn't an action"),
      dx: dx.to_int() else panic("{dx} isn't a number"),
      dy: dy.to_int() else panic("{dy} isn't a number"),
    }
  })

  design_from(records)
}

fn expect_read_as(records: Str, commands: Str) {
  expect read(records).commands == design_of("color 1, {commands}").commands
}

const cut = "jump 0 0, jump 0 0, jump 0 0"

test "a file is read up to its end, whatever its header says" {
  expect parse(dst_file("LA:\rST:      9\r", "958583 010003 ffff f3 000043 01")).text()
    == "step 0.1mm\ncolor 1\njump 40 -5\nstitch 1 0\n"
}

test "a file that's cut short anywhere has no end" {
  whole = dst_file("LA:", "958583 010003 0000f3")
  for size in 0..whole.size { expect parse(whole[..size]) fails :no_end }
}

test "a bad record is reported by its number" {
  expect parse(dst_file("LA:", "000043 0000f3")) fails :bad_record(1, :sequins)
  expect parse(dst_file("LA:", "000083 000083 000083 000002")) fails :bad_record(4, :no_fixed_bit)
}

test "colors are numbered, and a change that moves is a jump first" {
  expect_read_as("change 0 0, stitch 1 0, change 0 5", "color 2, stitch 1 0, jump 0 5, color 3")
}

test "each three jumps of no length are a cut, counted from the left" {
  expect_read_as("{cut}, stitch 1 0, {cut}, {cut}", "cut, stitch 1 0, cut, cut")
  expect_read_as("stitch 1 0, {cut}, jump 0 0, jump 0 0", "stitch 1 0, cut, jump 0 0, jump 0 0")
  expect_read_as("jump 0 0, jump 1 0, {cut}, jump 0 0", "jump 0 0, jump 1 0, cut, jump 0 0")
}

test "any other row of three jumps gets a cut, if it directly follows a stitch" {
  row = each("jump 1 0, jump 2 0, jump 3 0", "jump 0 0, jump 0 0, jump 0 1, jump 0 0")
  expect_read_as("stitch 1 0, {row}, stitch 1 0", "stitch 1 0, cut, {row}, stitch 1 0")
  expect_read_as("stitch 1 0, {row}", "stitch 1 0, cut, {row}")
  expect_read_as("stitch 1 0, {row}, jump 1 0, {cut}", "stitch 1 0, {row}, jump 1 0, cut")
  expect_read_as("stitch 1 0, change 0 0, {row}", "stitch 1 0, color 2, {row}")
  expect_read_as(row, row)
}

test "a change isn't part of a row, even if it moves" {
  two = each("jump 1 0, jump 2 0", "jump 0 0, jump 0 0")
  expect_read_as(
    "stitch 1 0, {two}, change 3 0, {two}",
    "stitch 1 0, {two}, jump 3 0, color 2, {two}",
  )
}

// Follows the rules for reading DST a row at a time, on the list's text.
fn modeled_list(records: [Record]) -> Text {
  var text = "color 1\n", color = 1, follows_stitch = false
  for row in records.chunks_by(record => record.action) {
    lines = row.map(record => "{record.action.name} {record.dx} {record.dy}\n").join("")
    match row[0].action {
      :stitch => text.add(lines)
      :jump => {
        with_cuts = lines.replace("jump 0 0\n".repeat(3), "cut\n")
        if follows_stitch and row.size >= 3 and with_cuts == lines { text.add("cut\n") }
        text.add(with_cuts)
      }
      :change => for record in row {
        if (record.dx, record.dy) != (0, 0) { text.add("jump {record.dx} {record.dy}\n") }
        color += 1
        text.add("color {color}\n")
      }
    }

    follows_stitch = row[0].action is :stitch
  }

  text
}

test "every order of seven records is read as a plain model has it" {
  choices = [
    still_jump,
    Record { action: :jump, dy: 1 },
    Record { action: :stitch },
    Record { action: :change },
    Record { action: :change, dx: 1 },
  ]
  for order in 0..choices.size.pow(7) {
    records = List.filled_by(7, at => choices[order / choices.size.pow(at) % choices.size])
    expect stitch_lists.format(design_from(records).commands) == modeled_list(records)
  }
}
