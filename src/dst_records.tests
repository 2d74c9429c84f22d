test "a jump has the bytes that the format gives it" {
  expect Record { action: :jump, dx: 40, dy: -5 }.bytes() == [0x95, 0x85, 0x83]
}

test "each bit adds its value to the move" {
  values = [
    [(0, 1), (0, -1), (0, 9), (0, -9), (-9, 0), (9, 0), (-1, 0), (1, 0)],
    [(0, 3), (0, -3), (0, 27), (0, -27), (-27, 0), (27, 0), (-3, 0), (3, 0)],
    [(0, 0), (0, 0), (0, 81), (0, -81), (-81, 0), (81, 0), (0, 0), (0, 0)],
  ]
  for byte, row in values {
    for bit, (dx, dy) in row {
      var bytes: [u8; 3] = [0x00, 0x00, 0xC3]
      bytes[byte] |= u8(0x80) >> bit
      expect Record.read(bytes) == Record { action: :change, dx, dy }
    }
  }
}

test "every record reads back, and sets no opposite bits" {
  action = each(Action.all)
  for dx in -121..=121 {
    for dy in -121..=121 {
      bytes = Record { action, dx, dy }.bytes()
      expect Record.read(bytes) == Record { action, dx, dy }
      for bits in [bytes[0], bytes[1], bytes[2] & 0x3C] { expect (bits & (bits >> 1) & 0x55) == 0 }
    }
  }
}

test "opposite bits cancel" {
  expect Record.read([0xFF, 0xFF, 0xFF]) == Record { action: :change }
}

test "a third byte of F3 is the end, whatever the others are" {
  expect Record.read([0x00, 0x00, 0xF3]) is none
  expect Record.read([0x95, 0x85, 0xF3]) is none
}

test "sequins and missing fixed bits are refused" {
  expect Record.read([0x00, 0x00, each(0x43, 0x47, 0x73)]) fails :sequins
  expect Record.read([0x00, 0x00, each(0x00, 0x01, 0x02, 0x81, 0xF2)]) fails :no_fixed_bit
}
