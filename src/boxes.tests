import addr { Addr }
import random

const heading = "name,kind,address,switch,socket"

test "it reads a file as a spreadsheet saves it" {
  lines: List<Text> = [
    heading,
    `"Phone, ""front"" desk",phone,02-00-00-00-00-2A,,`,
    ",,,,",
    "",
    " , ",
    " Lobby AP , wifi ,, Core , 7 ",
    "Rack hub,switch,,Core,7",
  ]
  ending = each("\r\n", "\n", "\r")
  expect parse(each("\u{feff}", "") + lines.join(ending) + each(ending.bytes, "")) == [
    KnownBox {
      name: `Phone, "front" desk`,
      kind: :phone,
      clue: :address(Mac { bits: 0x0200_0000_002a }),
    },
    KnownBox { name: "Lobby AP", kind: :wifi, clue: :socket("Core", 7) },
    KnownBox { name: "Rack hub", kind: :switch, clue: :socket("Core", 7) },
  ]
}

expect parse(heading) == []
expect parse(",,,,\n{heading}\n") == []

test "another header is refused, and so is none" {
  text = each(
    "",
    "name,kind,address,switch",
    "{heading},notes",
    "kind,name,address,switch,socket",
    "name;kind;address;switch;socket",
    "Lobby AP,wifi,,Core,7",
  )
  expect parse(text) fails BadLine { line: 1, .. }
}

test "a bad row is refused with its line, counting blank ones and those inside a cell" {
  row = each(
    " ,wifi,,Core,7",
    "AP,,,Core,7",
    "AP,printer,,Core,7",
    "AP,wifi,,,",
    "AP,wifi,,Core,",
    "AP,wifi,,,7",
    "AP,wifi,02:00:00:00:00:21,Core,7",
    "AP,wifi,02:00:00:00:00:21,Core,",
    "AP,wifi,02:00:00:00:00:21,,7",
    "AP,wifi,02:00:00:00:21,,",
    "AP,wifi,0200.0000.002A,,",
    "AP,wifi,,Core,Gi7",
    "AP,wifi,,Core,-1",
    "AP,wifi,,Core,4294967296",
    "AP,wifi,,Core,99999999999999999999",
    "AP,wifi,,Core",
    "AP,wifi,,Core,7,upstairs",
    `"AP,wifi,,Core,7`,
    `"A"P,wifi,,Core,7`,
  )
  text =
    "{heading}\r\n\r\n\"Lobby\nAP\",wifi,02:00:00:00:00:2a,,\r\n{row}\r\nHub,switch,,Core,2\r\n"
  expect parse(text) fails BadLine { line: 5, .. }
}

fn with_address(text: Str) -> Text { "{heading}\nAP,wifi,{text},,\n" }

test "no IPv4 address is a box's, with or without leading zeros" (bytes: [u8; 4]) {
  width = each(1, 3)
  text = bytes.map(byte => Int(byte).zero_pad(width)).join(".")
  expect parse(with_address(text)) fails BadLine { line: 2, .. }
}

test "no IPv6 address is a box's, whichever of its groups are zero" (seed: u32) {
  var rng = random.new(seed)
  groups = List.filled_by(8, _ => [0, 0, rng.below(0x100), rng.below(0x10000)][rng.below(4)])
  in_full = groups.map(group => group.hex(1)).join(":")
  shortest = Addr.read(in_full) else panic("eight groups are an address")
  expect parse(with_address(each(in_full, "{shortest}"))) fails BadLine { line: 2, .. }
}

test "any hardware address can be a box's, however it's grouped" (mac: Mac) {
  digits = mac.bits.hex(12)
  size = each(2, 4, 6, 12)
  text = List.filled_by(12 / size, at => digits[at * size..][..size]).join(each(":", "-", "."))
  expect parse(with_address(text)) == [KnownBox { name: "AP", kind: :wifi, clue: :address(mac) }]
}

test "an address in four groups can be a box's, if it isn't an IP address" {
  text = each("020.000.000.02a", "020.000.000.256", "020-000-000-021", "0200.00.000.021")
  expect parse(with_address(text)).size == 1
}

test "a file that isn't UTF-8 is refused" {
  contents = concat(["{heading}\nB", [0xfc], "ro,wifi,,Core,7\n"])
  expect parse(contents) fails BadLine { line: 2, .. }
}

test "whatever follows the header is read, or refused with one of its lines" (rest: List<u8>) {
  _ = parse(concat(["{heading}\n", rest])) catch e {
    expect 2 <= e.line <= 2 + rest.count(byte => byte == '\n')
    return
  }
}
