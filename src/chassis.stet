// A chassis id is usually a MAC address, and vendors write those differently. A device would become
// two nodes if it called itself 00:1a:2b:3c:4d:5e and its neighbor called it 001A.2B3C.4D5E.

const hex_digits = ascii_set("0123456789abcdefABCDEF")

// Returns a MAC address in lower case with colons, and any other id as it is.
pub fn spelling(id: Str) -> Text {
  digits = (digits_of(id, ":") else digits_of(id, "-") else digits_of(id, ".")) else return copy id
  var spelled = ""
  for at in 0..12 by 2 {
    if at > 0 { spelled.push(':') }
    spelled.add(digits[at..at + 2].lower_ascii())
  }

  spelled
}

// Returns the twelve hex digits of `id`, if it has just those, in equal groups of whole bytes.
fn digits_of(id: Str, separator: Str) -> Text? {
  // Between colons, a byte may lack its leading zero.
  groups: List<Text> = id.split_text(separator)
    .map(group => if separator == ":" and group.size == 1 { "0{group}" } else { "{group}" })

  digits = groups.join("")
  is_mac = digits.size == 12
    and digits.bytes.all(c => hex_digits.has(c))
    and [2, 4, 6].any(size => groups.all(group => group.size == size))
  if is_mac { digits } else { none }
}

test "a MAC address has one spelling" {
  id = each("00:1a:2b:3c:4d:5e", "00:1A:2B:3C:4D:5E", "00-1A-2b-3C-4d-5E", "001A.2b3c.4D5E")
  expect spelling(id) == "00:1a:2b:3c:4d:5e"
}

test "any MAC address has one spelling, however it's grouped and separated" (bytes: [u8; 6]) {
  pairs = bytes.map(byte => byte.hex(2))
  separator = each(":", "-", ".")
  id = pairs.chunks(each(1, 2, 3)).map(group => group.join("")).join(separator)
  expect spelling(id) == pairs.join(":") and spelling(id.upper_ascii()) == pairs.join(":")

  // SNMP's tools leave out each byte's leading zero.
  expect spelling(bytes.map(byte => byte.hex(1)).join(":")) == pairs.join(":")
}

test "any other id is left as it is" {
  id = each(
    "",
    "Core-1",
    "001A2B3C4D5E",
    "00:1A:2B:3C:4D",
    "00:1A-2B:3C:4D:5E",
    "00:1A:2B:3C:4D:5G",
    "00:1A::3C:4D:5E",
    "00:1A:2B:3C:4D:5E:6F",
    "001A-2B3C4D5E",
    "1-2-3-4-5-6",
    "192.168.100.200",
    "2001:1:2:3:4:5",
  )
  expect spelling(id) == id
}

test "respelling an id again changes nothing" (id: Text) {
  expect spelling(spelling(id)) == spelling(id)
}
