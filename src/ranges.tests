// A search by a day or a range of addresses finds all that lies in it, and nothing else.
import json
import server/scenarios { Peers }
import ./helpers {
  FakeSimulator, ann, listed_changes, register, save_change_at, wait_for_next_polls, with_server,
}

with scenarios, Peers = FakeSimulator {}

const devices: List<(Text, Text)> = [
  ("9.0.0.1", "r"),
  ("10.0.0.100", "r"),
  ("10.0.0.1", "s1"),
  ("10.0.0.7", "s2"),
  ("10.0.0.50", "s3"),
  ("2001:db8::9", "s4"),
  ("2001:db8::10", "s5"),
]

// Each device sees an access point of its own. It's 09:00 on 2027-03-01.
fn with_network(scene: fn()) {
  with_server(() => {
    for (ip, device) in devices {
      Peers.answer(ip, device, ["1 ap-{device} eth0"])
      _ = register(ip)
    }

    wait_for_next_polls()
    scene()
  })
}

fn listed_ips(filter: Str) -> List<Text> {
  page = json.parse(ann().get("/addresses?filter={filter.percent_encode()}").body)
  var ips = List<Text>()
  for item in page.at("items").items() { ips.push(item.at("ip").text()) }
  ips
}

// ## Days

test "a date is the whole of that day" {
  with_network(() => {
    expect listed_changes().size == 19
    for filter in [
      "at = 2027-03-01",
      "at <= 2027-03-01",
      "at >= 2027-03-01",
      "at > 2027-02-28",
      "at in (2027-02-27, 2027-03-01)",
      "at <= 9999-12-31",
    ] {
      expect (filter, listed_changes(filter).size) == (filter, 19)
    }

    for filter in ["at != 2027-03-01", "at < 2027-03-01", "at > 2027-03-01"] {
      expect (filter, listed_changes(filter).size) == (filter, 0)
    }

    expect listed_ips("last_answered_at = 2027-03-01").size == 7
    expect ann().get("/links?as_of=2027-03-01").status() == 400
  })
}

test "a day in UTC has its first and last microseconds, and no others" {
  with_server(() => {
    for at in ["06T23:59:59.999999", "07T00:00:00", "07T23:59:59.999999", "08T00:00:00"] {
      save_change_at("2027-01-{at}Z")
    }

    expect listed_changes(each("at = 2027-01-07", "at in (2027-01-07)")) == [
      "start: added null -> 2027-01-07T00:00:00Z unpolled at []",
      "start: added null -> 2027-01-07T23:59:59.999999Z unpolled at []",
    ]
  })
}
