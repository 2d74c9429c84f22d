// A Tajima DST file is a header, and then records of three bytes.
import ./designs { Offset }
import ./lengths { Length }

pub const header_size = 512
pub const step = Length { numerator: 1, denominator: 10 }
pub const end_bytes: [u8; 3] = [0x00, 0x00, 0xF3]

// The most steps that a record can move on each axis, which is 1 + 3 + 9 + 27 + 81.
pub const max_steps = 121
pub type Steps = Int where -max_steps <= it <= max_steps

// `flags` has the bits of the third byte that aren't the move's: J, C and the two fixed ones.
pub table Action | flags: u8 {
  stitch         | 0x03
  jump           | 0x83
  change         | 0xC3
}

const flag_bits: u8 = 0xC3
const fixed_bits: u8 = 0x03

pub data Record { action: Action, dx: Steps = 0, dy: Steps = 0 }

pub fn Record.offset(self) -> Offset { Offset { dx: @dx, dy: @dy } }

// There's no record for a cut. Machines make one at this many jumps in a row.
pub const cut_jumps = 3
pub const still_jump = Record { action: :jump }

pub table Mistake | message: Str {
  sequins         | "sequins aren't supported"
  no_fixed_bit    | "the two lowest bits of its third byte have to be 1"
}

// Returns none for the record that ends the design.
pub fn Record.read(bytes: [u8; 3]) -> Record? {
  claim (succeeds and result is none) == (bytes[2] == 0xF3)
  claim every record: Record { (succeeds and result == record) == spells(bytes, record) }

  third = bytes[2]
  if third == end_bytes[2] { return none }
  if (third & fixed_bits) != fixed_bits { fail Mistake.no_fixed_bit }
  action = Action.all.first_where(one => one.flags == (third & flag_bits)) else fail Mistake.sequins
  Record { action, dx: x_axis.read(bytes), dy: y_axis.read(bytes) }
}

pub fn Record.bytes(self) -> [u8; 3] {
  claim spells(result, self)
  claim every bits in [result[0], result[1], result[2] & 0x3C] { not has_opposite_bits(bits) }

  (x, y) = (x_axis.write(@dx), y_axis.write(@dy))
  [x[0] | y[0], x[1] | y[1], x[2] | y[2] | @action.flags]
}

// On each axis, a move is five digits in base 3, each of them -1, 0 or 1. Those worth 1 and 3 have
// the `low` bits of their bytes, and those worth 9, 27 and 81 the `high` ones.
data Axis { low: Digit, high: Digit }
data Digit { plus: u8, minus: u8 }

const x_axis = Axis {
  low: Digit { plus: 0x01, minus: 0x02 },
  high: Digit { plus: 0x04, minus: 0x08 },
}

const y_axis = Axis {
  low: Digit { plus: 0x80, minus: 0x40 },
  high: Digit { plus: 0x20, minus: 0x10 },
}

fn Axis.read(self, bytes: [u8; 3]) -> Steps {
  low = @low.read(bytes[0]) + 3 * @low.read(bytes[1])
  low + 9 * @high.read(bytes[0]) + 27 * @high.read(bytes[1]) + 81 * @high.read(bytes[2])
}

fn Axis.write(self, steps: Steps) -> [u8; 3] {
  [
    @low.write(steps, 1) | @high.write(steps, 9),
    @low.write(steps, 3) | @high.write(steps, 27),
    @high.write(steps, 81),
  ]
}

fn Digit.read(self, byte: u8) -> Int {
  (if (byte & @plus) != 0 { 1 } else { 0 }) - (if (byte & @minus) != 0 { 1 } else { 0 })
}

fn Digit.write(self, steps: Steps, weight: Int) -> u8 {
  // Adding max_steps adds 1 to each digit, which makes it an ordinary one in base 3.
  [@minus, 0, @plus][(steps + max_steps) / weight % 3]
}

// The format's table of bits, written out apart from the code's.
pub spec fn spells(bytes: [u8; 3], record: Record) -> Bool {
  opaque
  (a, b, c) = (bytes[0], bytes[1], bytes[2])
  dx = pair(a, 0, 1)
    + 9 * pair(a, 2, 3)
    + 3 * pair(b, 0, 1)
    + 27 * pair(b, 2, 3)
    + 81 * pair(c, 2, 3)
  dy = pair(a, 7, 6)
    + 9 * pair(a, 5, 4)
    + 3 * pair(b, 7, 6)
    + 27 * pair(b, 5, 4)
    + 81 * pair(c, 5, 4)
  record.dx == dx
    and record.dy == dy
    and (bit(c, 7) == 1) == (record.action is :jump | :change)
    and (bit(c, 6) == 1) == (record.action is :change)
    and bit(c, 1) == 1
    and bit(c, 0) == 1
    and c != 0xF3
}

type BitIndex = Int where 0 <= it < 8

spec fn bit(byte: u8, at: BitIndex) -> Int {
  if ((byte >> at) & 1) == 1 { 1 } else { 0 }
}

spec fn pair(byte: u8, plus: BitIndex, minus: BitIndex) -> Int {
  bit(byte, plus) - bit(byte, minus)
}

spec fn has_opposite_bits(bits: u8) -> Bool { (bits & (bits >> 1) & 0x55) != 0 }

// Says that a file has just these records between its header and its end.
pub spec fn holds_records(file: [u8], records: [Record]) -> Bool {
  begins_with_records(file, records) and file.get(512 + 3 * records.size + 2) == 0xF3
}

pub spec fn begins_with_records(file: [u8], records: [Record]) -> Bool {
  every index, record in records { has_record(file, index, record) }
}

pub spec fn has_record(file: [u8], index: Int, record: Record) -> Bool {
  at = 512 + 3 * index
  0 <= at <= file.size - 3 and spells([file[at], file[at + 1], file[at + 2]], record)
}
