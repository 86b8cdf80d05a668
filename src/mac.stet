// A hardware (MAC) address. Switches and routers spell one in different ways, so it's kept as a
// number.
pub data Mac { bits: Bits }

type Bits = Int where 0 <= it < 1 << 48

pub Mac is Ordered

pub Mac is Shown {
  fn text(self) -> Text {
    digits = @bits.hex(12)
    [0, 2, 4, 6, 8, 10].map(at => digits[at..at + 2]).join(":")
  }
}

pub Mac is FromText {
  misfit = "must be a hardware address, such as 00:1b:63:84:45:e6"

  // Reads 00:1b:63:84:45:e6, 00-1B-63-84-45-E6, 001b.6384.45e6 or 001b638445e6.
  fn read(text: Str) -> Mac? {
    digits = text.bytes.filter(byte => byte is not ':' | '-' | '.')
    if digits.size != 12 { return none }
    Mac { bits: try Bits.of(try digits.parse_digits(16)) }
  }
}

// A table may list broadcast and multicast addresses, and all zeros. None of those is a device.
pub fn Mac.is_device(self) -> Bool { @bits != 0 and not @is_group() }

// Whether it's a broadcast or multicast address.
pub fn Mac.is_group(self) -> Bool { ((@bits >> 40) & 1) == 1 }

test "each spelling is the same address" {
  text = each("00:1b:63:84:45:e6", "00-1B-63-84-45-E6", "001b.6384.45e6", "001b638445e6")
  expect Mac.read(text) == Mac { bits: 0x001b_6384_45e6 }
}

test "anything else is refused" {
  expect Mac.read(
    each("", "00:1b:63:84:45", "00:1b:63:84:45:e6:00", "+01b638445e6", "g01b638445e6")
  ) is none
}

test "an address reads back" (mac: Mac) { expect Mac.read("{mac}") == mac }

expect Mac { bits: 0x0200_0000_0001 }.is_device()
expect not Mac { bits: 0x0100_5e00_0001 }.is_device()
expect not Mac { bits: 0xffff_ffff_ffff }.is_device()
expect not Mac { bits: 0 }.is_device()
