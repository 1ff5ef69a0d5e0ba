const words: List<(Text, Text)> = [
  ("FastEthernet", "Fa"),
  ("GigabitEthernet", "Gi"),
  ("TenGigabitEthernet", "Te"),
  ("TwentyFiveGigE", "Twe"),
  ("FortyGigabitEthernet", "Fo"),
  ("HundredGigE", "Hu"),
  ("Ethernet", "Eth"),
]

test "a long word before a digit is shortened, and the rest is kept" (rest: Text) {
  for (long, short) in words {
    for digit in 0..=9 {
      expect shortened("{long}{digit}{rest}") == "{short}{digit}{rest}"
      expect shortened("{short}{digit}{rest}") == "{short}{digit}{rest}"
    }
  }
}

expect shortened("Ethernet1/Ethernet2") == "Eth1/Ethernet2"

test "any other name is left as it is" {
  name = each(
    "",
    "GigabitEthernet",
    "GigabitEthernet 0/1",
    "GigabitEthernet/1",
    "GigabitEthernet:1",
    "GigabitEthernet١",
    "gigabitethernet0/1",
    "GIGABITETHERNET0/1",
    " GigabitEthernet0/1",
    "AppGigabitEthernet0/1",
    "TwoGigabitEthernet0/1",
    "TenGigE0/1",
    "Gig0/1",
    "Et1",
  )

  expect shortened(name) == name
}
