import codec
import ./designs { Design }
import ./lengths { Hoop, Length }
import ./machines { Limits }
import ./stitch_lists

// Reads commands that have commas between them.
pub fn design_of(text: Str) -> Design { stitch_lists.parse(text.replace(", ", "\n")).design }

pub fn length(text: Str) -> Length { Length.read(text) else panic("{text} isn't a length") }

// A stitch is 3 to 50 steps long, a jump up to 121, and the hoop is 1,000 by 2,000.
pub fn usual_limits() -> Limits {
  Limits {
    step: length("0.1mm"),
    max_stitch: length("5mm"),
    max_jump: length("12.1mm"),
    min_stitch: length("0.3mm"),
    hoop: Hoop { width: length("100mm"), height: length("200mm") },
  }
}

// Takes the start of the header, and the records in hex.
pub fn dst_file(header: Str, records: Str) -> List<u8> {
  bytes = codec.from_hex(records.replace(" ", "")) else panic("{records} isn't hex")
  concat([header.pad_end(512), bytes])
}
