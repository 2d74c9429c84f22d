import codec
import ./designs { Design }
import ./lengths { Hoop, Length }
import ./machines { Limits }
import ./stitch_lists

// Tests write a list on one line, as commands with commas between them. This returns its text.
pub fn list_of(commands: Str, step: Str = "0.1mm") -> Text {
  "step {step}\n{commands.replace(", ", "\n")}\n"
}

pub fn design_of(commands: Str) -> Design { stitch_lists.parse(list_of(commands)).design }

// The reverse of design_of.
pub fn commands_of(design: Design) -> Text {
  stitch_lists.format(design.commands).lines().join(", ")
}

pub fn length(text: Str) -> Length { Length.read(text) else panic("{text} isn't a length") }

// A stitch is 3 to 50 steps long, a jump up to 121, and the hoop is 1,000 by 2,000.
pub fn usual_limits() -> Limits {
  Limits {
    step: length("0.1mm"),
    max_stitch: length("5mm"),
    max_jump: length("12.1mm"),
    min_stitch: length("0.3mm"),
    hoop: Hoop { width: length("100mm"), height: length("200mm") },
  }
}

// Takes the start of the header, and the records in hex.
pub fn dst_file(header: Str, records: Str) -> List<u8> {
  bytes = codec.from_hex(records.replace(" ", "")) else panic("{records} isn't hex")
  concat([header.pad_end(512), bytes])
}
