// Works out which format --out asks for, and writes the new list in it.
import io
import ./designs { Command }
import ./dst_writing { has_short_moves, suits_dst }
import ./machines { Limits, keeps_move_limits }
import ./stitch_lists { StitchList }

pub type Format = text | dst(design_name: Text)

const other_extensions = ["pes", "pec", "jef", "sew", "exp", "hus", "vip", "vp3", "xxx"]

// A machine's format that can't be written.
pub data OtherFormat { extension: Text }

pub fn OtherFormat.message(self) -> Text {
  "--out ends in .{@extension}, but only text and DST can be written"
}

// Goes by the last extension of the file's name, in any letter case.
pub fn Format.for_path(path: [u8]) -> Format {
  (folder, name) = path.cut_last('/')
  (stem, some(ending)) = (name else folder).cut_last('.') else return :text
  if other_extensions.first_where(other => ending.equals_no_case_ascii(other)) is some(extension) {
    fail OtherFormat { extension }
  }

  if ending.equals_no_case_ascii("dst") { :dst(stem.utf8_lossy()) } else { :text }
}

pub fn Format.check_limits(self, limits: Limits) {
  claim succeeds == @suits(limits)

  if self is :dst(_) { dst_writing.check_limits(limits) }
}

pub fn Format.writes_cuts_as_jumps(self) -> Bool { self is :dst(_) }

// A text list ends with its summary. A DST file has no place for one.
fn Format.encode(self, list: StitchList, summary: [Text]) -> List<u8> {
  proved require @holds_moves(list.design.commands)

  match self {
    :text => (list.text() + summary.map(line => "# {line}\n").join("")).into_bytes()
    :dst(design_name) => dst_writing.encode(list.design, design_name)
  }
}

pub data NotWritten { cause: io.Error }

pub fn NotWritten.message(self) -> Text { "couldn't write the new list: {@cause}" }

// Saves the list, or prints it if there's no `out`.
pub fn write(out: Path?, format: Format, list: StitchList, summary: [Text]) {
  proved require format.holds_moves(list.design.commands)
  claim if succeeds { io.save_or_print returned _ }

  // A DST file isn't touched until this design has been encoded, so a refusal writes nothing.
  claim before io.save_or_print(_, _) {
    format is :text or any dst_writing.encode(encoded, _) returned _ { encoded == list.design }
  }

  bytes = format.encode(list, summary)
  io.save_or_print(out, add => add(bytes)) catch cause { fail NotWritten { cause } }

  // The warnings would go unseen if they were only at the end of a file.
  if out is not none or not Terminal.is_terminal(:output) { io.print_error(summary.join("\n")) }
}

pub spec fn Format.suits(self, limits: Limits) -> Bool { self is :text or suits_dst(limits) }

pub spec fn Format.holds_moves(self, commands: [Command]) -> Bool {
  self is :text or has_short_moves(commands)
}

// A format that suits a machine can hold each of its moves.
pub proof fn moves_fit_format(commands: [Command], format: Format, limits: Limits) {
  require format.suits(limits), keeps_move_limits(commands, limits)
  claim format.holds_moves(commands)

  if format is :dst(_) { dst_writing.moves_are_short(commands, limits) }
}
