import server/scenarios { Peers }
import ./testing/cables_life { moved, with_cables_life }
import ./testing/fake_simulator { FakeSimulator }
import ./testing/lists {
  added_by, change_numbers, listed_changes, listed_links, listed_nodes, time_of,
}
import ./testing/service { add_device, ann, wait_for_first_polls, wait_for_next_polls, with_server }

with scenarios, Peers = FakeSimulator {}

const words: List<(Text, Text)> = [
  ("FastEthernet", "Fa"),
  ("GigabitEthernet", "Gi"),
  ("TenGigabitEthernet", "Te"),
  ("TwentyFiveGigE", "Twe"),
  ("FortyGigabitEthernet", "Fo"),
  ("HundredGigE", "Hu"),
  ("Ethernet", "Eth"),
]

test "a long word before a digit is shortened, and the rest is kept" (rest: Text) {
  for (long, short) in words {
    for digit in 0..=9 {
      expect shortened("{long}{digit}{rest}") == "{short}{digit}{rest}"
      expect shortened("{short}{digit}{rest}") == "{short}{digit}{rest}"
    }
  }
}

expect shortened("Ethernet1/Ethernet2") == "Eth1/Ethernet2"

test "any other name is left as it is" {
  name = each(
    "",
    "GigabitEthernet",
    "GigabitEthernet 0/1",
    "GigabitEthernet/1",
    "GigabitEthernet:1",
    "GigabitEthernet١",
    "gigabitethernet0/1",
    "GIGABITETHERNET0/1",
    " GigabitEthernet0/1",
    "AppGigabitEthernet0/1",
    "TwoGigabitEthernet0/1",
    "TenGigE0/1",
    "Gig0/1",
    "Et1",
  )

  expect shortened(name) == name
}

// ## On the map

const uplink: Str = "core:Te1/0/8 edge:Te1/1/1"

// It leaves 17 changes.
fn with_uplink(scene: fn()) {
  with_cables_life(() => {
    expect added_by(() => {
      Peers.answer("10.0.0.1", "core", ["2 edge 7", "Te1/0/8 edge TenGigabitEthernet1/1/1"])
    }) == ["answer 10.0.0.1: added null -> {uplink} one_sided by a"]

    expect added_by(() => {
      Peers.answer("10.0.0.2", "edge", ["7 core 2", "Te1/1/1 core TenGigabitEthernet1/0/8"])
    }) == ["answer 10.0.0.2: changed {uplink} one_sided by a -> {uplink} confirmed by both"]

    scene()
  })
}

test "a cable is one link, and nothing changes when its ports are respelled" {
  with_uplink(() => {
    links: List<Text> = ["{moved} confirmed by both", "{uplink} confirmed by both"]
    expect listed_links() == links

    long = "TenGigabitEthernet1/0/8 edge TenGigabitEthernet1/1/1"
    short = "Te1/0/8 edge Te1/1/1"
    tables: List<List<Text>> = [[long], [short], [long, short]]
    for lines in tables {
      Peers.answer("10.0.0.1", "core", lines + ["2 edge 7"])
      wait_for_next_polls()
      expect listed_changes().size == 17 and listed_links() == links
    }
  })
}

test "a whole port name is found in either spelling, and a part only as it's shown" {
  with_uplink(() => {
    (old, new) = ("{moved} confirmed by both", "{uplink} confirmed by both")
    search = `device = "core" and port = "TenGigabitEthernet1/0/8"`
    expect listed_links(search) == [new]
    expect listed_links(search, "{time_of(16)}") == ["{uplink} one_sided by a"]
    expect listed_links(`peer_port in ("TenGigabitEthernet1/1/1", "x")`) == [new]
    expect listed_links(`address.any(ip = "10.0.0.1" and ^port = "TenGigabitEthernet1/0/8")`)
      == [new]
    expect listed_links(`device = "core" and port != "TenGigabitEthernet1/0/8"`) == [old]
    expect listed_links(`port starts_with "TenGig"`).is_empty()
    expect listed_links(`port starts_with "TenGigabitEthernet1/0"`).is_empty()
    expect change_numbers(`port = "TenGigabitEthernet1/0/8"`) == [16, 17]
  })
}

test "each long word is shortened in a port's name, and nothing else is" {
  with_uplink(() => {
    long: List<Text> = [
      "FastEthernet0/1", "GigabitEthernet0/1.100", "TwentyFiveGigE1/0/1",
      "FortyGigabitEthernet1/1/1", "HundredGigE1/0/49", "Ethernet1/1",
    ]

    short: List<Text> = ["Eth1/1", "Fa0/1", "Fo1/1/1", "Gi0/1.100", "Hu1/0/49", "Twe1/0/1"]
    add_device("10.0.0.3", "lab", long.map(port => "{port} Ethernet1 eth0"))
    wait_for_first_polls()
    expect listed_links(`device = "lab"`)
      == short.map(port => "Ethernet1:eth0 lab:{port} one_sided by b")
    expect listed_nodes(`device = "Eth1"`).is_empty()

    others: List<Text> = [
      "Gi0/1",
      "Te0/1",
      "gigabitethernet0/1",
      "GigabitEthernet 0/1",
      "GigabitEthernet",
      "AppGigabitEthernet0/1",
    ]

    Peers.answer("10.0.0.3", "lab", others.map(port => "{port} ap eth0"))
    wait_for_next_polls()
    expect listed_links(`device = "lab"`)
      == others.sorted().map(port => "ap:eth0 lab:{port} one_sided by b")
    expect listed_links(`port = "GigabitEthernet0/1"`) == ["ap:eth0 lab:Gi0/1 one_sided by b"]

    Peers.answer("10.0.0.3", "lab", ["Gi0/2 lab GigabitEthernet0/2"])
    wait_for_next_polls()
    expect listed_links(`device = "lab"`) == ["lab:Gi0/2 lab:Gi0/2 confirmed by both"]
  })
}

test "a port's name is too long or not as it was sent, before it's shortened" {
  with_server(() => {
    ones = "1".repeat(240)
    link = "ap:eth0 lab:Gi{ones} one_sided by b"
    add_device("10.0.0.3", "lab", ["GigabitEthernet{ones} ap eth0"])
    wait_for_first_polls()
    expect ann().get("/addresses/10.0.0.3").text_at("status") == "answering"
    expect listed_links() == [link]

    Peers.answer("10.0.0.3", "lab", ["GigabitEthernet{ones}1 ap eth0"])
    wait_for_next_polls()
    address = ann().get("/addresses/10.0.0.3")
    expect address.text_at("status") == "failing" and address.text_at("failure") == "bad_reply"
    expect listed_links() == ["{link}, stale"]
  })
}
