// A search by a day or a range of addresses finds all that lies in it, and nothing else.
import server/scenarios { Peers }
import ../testing/direct_sql { save_change_at }
import ../testing/fake_simulator { FakeSimulator }
import ../testing/lists {
  get_list, listed_changes, listed_ips, listed_links, listed_nodes, time_of,
}
import ../testing/service { add_device, wait_for_next_polls, with_server }

with scenarios, Peers = FakeSimulator {}

const devices: List<(Text, Text)> = [
  ("9.0.0.1", "r"),
  ("10.0.0.100", "r"),
  ("10.0.0.1", "s1"),
  ("10.0.0.7", "s2"),
  ("10.0.0.50", "s3"),
  ("2001:db8::9", "s4"),
  ("2001:db8::10", "s5"),
]

// Each device sees an access point of its own. It's 09:00 on 2027-03-01.
fn with_network(scene: fn()) {
  with_server(() => {
    for (ip, device) in devices { add_device(ip, device, ["1 ap-{device} eth0"]) }

    wait_for_next_polls()
    scene()
  })
}

// ## Days

test "a date is the whole of that day" {
  with_network(() => {
    expect listed_changes().size == 19
    for filter in [
      "at = 2027-03-01",
      "at <= 2027-03-01",
      "at >= 2027-03-01",
      "at > 2027-02-28",
      "at in (2027-02-27, 2027-03-01)",
      "at <= 9999-12-31",
    ] {
      expect (filter, listed_changes(filter).size) == (filter, 19)
    }

    for filter in ["at != 2027-03-01", "at < 2027-03-01", "at > 2027-03-01"] {
      expect (filter, listed_changes(filter).size) == (filter, 0)
    }

    expect listed_ips("last_answered_at = 2027-03-01").size == 7
    expect get_list("/links", as_of: "2027-03-01").status() == 400
  })
}

test "a day in UTC has its first and last microseconds, and no others" {
  with_server(() => {
    for at in ["06T23:59:59.999999", "07T00:00:00", "07T23:59:59.999999", "08T00:00:00"] {
      save_change_at("2027-01-{at}Z")
    }

    expect listed_changes(each("at = 2027-01-07", "at in (2027-01-07)")) == [
      "start: added null -> 2027-01-07T00:00:00Z unpolled at []",
      "start: added null -> 2027-01-07T23:59:59.999999Z unpolled at []",
    ]
  })
}

// ## Addresses

const one_to_fifty: Str = `ip >= "10.0.0.1" and ip <= "10.0.0.50"`

test "addresses are compared as numbers, in any spelling, with IPv4 first" {
  with_network(() => {
    expect listed_ips(one_to_fifty) == ["10.0.0.1", "10.0.0.50", "10.0.0.7"]
    expect listed_ips(`ip < "10.0.0.1"`) == ["9.0.0.1"]
    expect listed_ips(`ip < "::ffff:10.0.0.1"`) == ["9.0.0.1"]
    expect listed_ips(`ip > "2001:DB8:0::9"`) == ["2001:db8::10"]
    expect listed_ips(`ip > "255.255.255.255"`) == ["2001:db8::10", "2001:db8::9"]

    expect get_list("/addresses", `ip < "10.0"`).status() == 400
    expect listed_ips(`ip starts_with "10.0.0."`).size == 4
    expect listed_ips(`ip = "nonsense"`).is_empty()
  })
}

test "a range of addresses finds their nodes, their links and their changes" {
  with_network(() => {
    last_at = "{time_of(19)}"
    as_of: Str? = each(none, some(last_at[..]))
    nodes: List<Text> = [
      "s1 answering at [10.0.0.1]",
      "s2 answering at [10.0.0.7]",
      "s3 answering at [10.0.0.50]",
    ]

    expect listed_nodes("address.any({one_to_fifty})", as_of) == nodes
    expect listed_links("address.any({one_to_fifty})", as_of)
      == List.filled_by(3, n => "ap-s{n + 1}:eth0 s{n + 1}:1 one_sided by b")

    // Each of r's addresses passes one half.
    expect listed_nodes(`address.ip >= "10.0.0.1" and address.ip <= "10.0.0.50"`, as_of)
      == ["r answering at [10.0.0.100 9.0.0.1]"] + nodes

    changes = listed_changes(one_to_fifty)
    expect changes.size == 9
    for ip in ["10.0.0.1", "10.0.0.7", "10.0.0.50"] {
      expect changes.count(change => change.starts_with("answer {ip}:")) == 3
    }
  })
}

test "an ip is only less or greater than a whole address, or another ip" {
  with_network(() => {
    for (path, filter) in [
      ("/addresses", "ip < device"),
      ("/addresses", `ip_order = ""`),
      ("/changes", `"10.0.0.0/24" >= ip`),
      ("/links", "address.any(ip > ^port)"),
    ] {
      expect (filter, get_list(path, filter).status()) == (filter, 400)
    }

    expect get_list("/nodes", `address.ip <= "10.0"`, "2100-01-01T00:00:00Z").status() == 400
    expect listed_ips("ip <= ip").size == 7
    expect listed_nodes("address.ip < address.ip") == ["r answering at [10.0.0.100 9.0.0.1]"]
  })
}
