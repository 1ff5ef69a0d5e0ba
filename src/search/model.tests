// Random searches, read in pages of random sizes, against a plain reading of what README.md says a
// search means. Nothing here calls the service's code, or the library that it parses searches with.
import json
import random { Rng }
import time
import server/scenarios { Peers, move_clock, wait }
import ../testing/direct_sql { save_change_at }
import ../testing/fake_simulator { FakeSimulator }
import ../testing/lists { get_list, read_all }
import ../testing/old_versions { save_old_answer, upgrade, with_old_database }
import ../testing/service { add_device, ann, register, wait_for_first_polls, with_server }

with scenarios, Peers = FakeSimulator {}

// ## What a search means

type Search =
  | compare(field: Text, Operator, Value)
  | compare_value_first(field: Text, Operator, Value)
  | one_of(field: Text, List<Value>)
  | is_set(field: Text)
  | related(Listing, Search)
  | negated(Search)
  | both(Search, Search)
  | either(Search, Search)

// `mirrored` means the same with the value first.
table Operator | written: Str  | mirrored: Str? {
  equal        | "="           | "="
  unequal      | "!="          | "!="
  less         | "<"           | ">"
  at_most      | "<="          | ">="
  greater      | ">"           | "<"
  at_least     | ">="          | "<="
  contains     | "contains"    | none
  starts_with  | "starts_with" | none
  like         | "like"        | none
}

table Listing | relation: Str {
  links       | ""
  nodes       | "node"
  addresses   | "address"
  changes     | ""
}

// A value as an engineer types it, and as the service shows it.
data Value { typed: Text, shown: Text, kind: Kind = :text }

type Kind = text | port_with_two_names | address | date | time

fn Value.written(self) -> Text {
  if @kind is :date | :time { @typed } else { json.quote(@typed) }
}

// Returns what of a field's text is compared with `shown`.
fn Value.counterpart_in(self, text: Str) -> Text {
  match @kind {
    :text => text
    :port_with_two_names => short_name(text)
    :address => address_in_order(text)
    :date => text.cut('T').0  // The lists show times in UTC.
    :time => time_in_order(text)
  }
}

fn Value.is_named_by(self, text: Str) -> Bool { @shown == @counterpart_in(text) }

fn time_in_order(text: Str) -> Text { (time.parse(text) else panic("it's RFC 3339")).sort_key() }

// Every address that's in the network or in a search, from the least to the greatest.
const addresses: List<Text> = [
  "0.0.0.0", "9.255.255.255", "10.0.0.1", "10.0.0.2", "10.0.0.3", "10.0.0.4", "10.0.0.5",
  "10.0.0.6", "10.0.0.9", "10.0.0.10", "10.0.1.0", "128.0.0.1", "255.255.255.255", "::", "::a00:2",
  "a00:2::", "2001:db8::1", "2001:db8::9", "2001:db8::a", "2001:db8::10", "2001:db8:0:0:8000::",
  "2001:db8:0:1::", "fe80::1",
]

fn address_in_order(ip: Str) -> Text {
  (addresses.find_where(it => it == ip) else panic("it's listed")).zero_pad(2)
}

// The long port names that are in the network's history.
table short_name(port: Str) -> Text {
  "GigabitEthernet1"    => "Gi1"
  "GigabitEthernet10"   => "Gi10"
  "TenGigabitEthernet1" => "Te1"
  else                  => port
}

fn Search.text(self) -> Text {
  match self {
    :compare(field, operator, value) => "{field} {operator.written} {value.written()}"
    :compare_value_first(field, operator, value) =>
      "{value.written()} {operator.mirrored else panic("it has two sides")} {field}"
    :one_of(field, values) => "{field} in ({values.map(it => it.written()).join(", ")})"
    :is_set(field) => field
    :related(listing, inner) => "{listing.relation}.any({inner.text()})"
    :negated(inner) => "not ({inner.text()})"
    :both(one, other) => "({one.text()}) and ({other.text()})"
    :either(one, other) => "({one.text()}) or ({other.text()})"
  }
}

// Only a whole address comes before or after another.
fn Search.is_refused(self) -> Bool {
  match self {
    :compare(field, operator, value) | :compare_value_first(field, operator, value) => field == "ip"
      and operator is :less | :at_most | :greater | :at_least
      and value.kind is not :address
    :one_of(_, _) | :is_set(_) => false
    :related(_, inner) | :negated(inner) => inner.is_refused()
    :both(one, other) | :either(one, other) => one.is_refused() or other.is_refused()
  }
}

// An item's fields, without those that are null.
type Fields = Map<Text, Text>

// The lists with no filter. Each item is its JSON.
data Lists { items: Map<Listing, List<Text>> }

fn fields_of(item: Str) -> Fields {
  document = json.parse(item)
  var fields = Fields()
  for name in ["ip", "device", "status", "failure", "last_polled_at", "last_answered_at"] {
    if document.at(name).opt_text() is some(text) { fields[name] = text }
  }

  fields
}

fn fields_of_end(link: Str, near: Str, far: Str) -> Fields {
  document = json.parse(link)
  Map.of_pairs([
    ("device", document.at("{near}_device").text()),
    ("port", document.at("{near}_port").text()),
    ("peer", document.at("{far}_device").text()),
    ("peer_port", document.at("{far}_port").text()),
    ("reported", "{document.at("reported_by").text() != far}"),
    ("state", document.at("state").text()),
    ("stale", "{document.at("stale").bool()}"),
  ])
}

fn fields_of_change(change: Str, near: Str, far: Str) -> Fields {
  document = json.parse(change)
  var fields = Fields()
  for name in ["at", "subject", "kind", "cause", "ip", "engineer"] {
    if document.at(name).opt_text() is some(text) { fields[name] = text }
  }

  is_link = fields["subject"] == "link"
  for (side, prefix) in [("before", "old_"), ("after", "")] {
    item = document.at(side).json()
    if item == "null" { continue }
    for name, text in if is_link { fields_of_end(item, near, far) } else { fields_of(item) } {
      fields[if name is "state" | "stale" | "status" { "{prefix}{name}" } else { name }] = text
    }
  }

  fields
}

fn Lists.found_by(self, listing: Listing, search: Search) -> List<Text> {
  ends = [("a", "b"), ("b", "a")]
  @items[listing].filter(item => match listing {
    :links => ends.any(((near, far)) => @passes(fields_of_end(item, near, far), search))
    :changes => ends.any(((near, far)) => @passes(fields_of_change(item, near, far), search))
    :nodes | :addresses => @passes(fields_of(item), search)
  })
}

fn Lists.passes(self, fields: Fields, search: Search) -> Bool {
  match search {
    :compare(field, operator, value) | :compare_value_first(field, operator, value) => {
      text = fields.get(field) else return operator is :unequal
      if operator is :contains | :starts_with | :like {
        value.is_named_by(text) or operator.holds(text, value.typed)
      } else {
        operator.holds(value.counterpart_in(text), value.shown)
      }
    }
    :one_of(field, values) =>
      fields.get(field) is some(text) and values.any(value => value.is_named_by(text))
    :is_set(field) => fields.get(field) == "true"
    :related(listing, inner) => @items[listing].any(item => {
      other = fields_of(item)
      other.get("device") == fields["device"] and @passes(other, inner)
    })
    :negated(inner) => not @passes(fields, inner)
    :both(one, other) => @passes(fields, one) and @passes(fields, other)
    :either(one, other) => @passes(fields, one) or @passes(fields, other)
  }
}

fn Operator.holds(self, text: Str, value: Str) -> Bool {
  match self {
    :equal => text == value
    :unequal => text != value
    :less => text < value
    :at_most => text <= value
    :greater => text > value
    :at_least => text >= value
    :contains => text.lower_ascii().contains(value.lower_ascii())
    :starts_with => text.lower_ascii().starts_with(value.lower_ascii())
    :like => fits(text.lower_ascii().char_list(), value.lower_ascii().char_list())
  }
}

fn fits(text: [Char], pattern: [Char]) -> Bool {
  wanted = pattern.first() else return text.is_empty()
  if wanted == '%' and fits(text, pattern[1..]) { return true }
  first = text.first() else return false
  if wanted == '%' { return fits(text[1..], pattern) }
  (wanted == '_' or wanted == first) and fits(text[1..], pattern[1..])
}

// ## A network, and random searches of it

const mac: Str = "00:1a:2b:3c:4d:5e"

const edges_of_days: List<Text> = [
  "2027-03-03T23:59:59.999999Z",
  "2027-03-04T00:00:00Z",
  "2027-03-04T00:00:00.000001Z",
  "2027-03-04T23:59:59.999999Z",
  "2027-03-05T00:00:00Z",
]

fn poll_on_next_day() {
  move_clock(24h)
  wait(10s)
}

// Its names differ only in case, or have characters that mean something to SQL or in a URL. Its
// history runs from 1 March 2027 to 5 March.
fn set_up_network() {
  // An older version saved this, so the history has long port names.
  save_old_answer("10.0.0.1", "Core", [
    "GigabitEthernet1 core gi1",
    "Gi2 axb TenGigabitEthernet1",
    "GigabitEthernet10 a_b GigabitEthernet",
  ])

  for ip in ["10.0.0.1", "2001:db8::1"] {
    Peers.answer(ip, "Core", ["Gi1 core gi1", "Gi2 {mac} 1", "Gi10 a_b 1", "5% Core 5%"])
  }

  Peers.answer("10.0.0.2", "core", ["gi1 Core Gi1", "gi2 axb 1", "o'\\&+ Édge é"])
  Peers.answer("10.0.0.3", mac, ["1 Core Gi2", "2 a_b 2", "3 core gi2"])
  Peers.answer("10.0.0.10", "a_b", ["2 {mac} 2", "3 édge 1"])
  Peers.garble("10.0.0.4")
  upgrade(poll_interval: "24h")  // So no poll changes the lists while they're searched.
  poll_on_next_day()
  for ip in addresses.filter(it => it != "10.0.0.6") { _ = register(ip) }
  wait(10s)

  // This comes and goes, and so is only in the history.
  add_device("10.0.0.6", "axb", ["1 core gi2", "2 CORE 1"])
  wait_for_first_polls()
  _ = ann().delete("/addresses/10.0.0.6")
  for ip in ["10.0.0.1", "10.0.0.3"] { Peers.switch_off(ip) }
  poll_on_next_day()
  for at in edges_of_days { save_change_at(at) }
}

fn as_shown(texts: [Text]) -> List<Value> { texts.map(text => Value { typed: text, shown: text }) }

fn values_for(listing: Listing, field: Str) -> List<Value> {
  match field {
    "device" | "peer" => as_shown([
      "Core",
      "core",
      "CORE",
      "a_b",
      "_",
      "édge",
      "É%",
      "%e",
      "00:1A",
      "",
      mac,
    ]) + [Value { typed: "001A.2B3C.4D5E", shown: mac }]
    "port" | "peer_port" => as_shown([
      "gi1", "GI", "gi_", "1", "2", "%", "5%", "\\", "o'\\&+", "GigabitEthernet",
    ])
      + [
        Value { typed: "Gi1", shown: "Gi1", kind: :port_with_two_names },
        Value { typed: "GigabitEthernet1", shown: "Gi1", kind: :port_with_two_names },
        Value { typed: "GigabitEthernet2", shown: "Gi2", kind: :port_with_two_names },
        Value { typed: "Te1", shown: "Te1", kind: :port_with_two_names },
      ]
    "ip" => {
      respelled: List<(Text, Text)> = [
        ("2001:DB8:0::1", "2001:db8::1"),
        ("::ffff:10.0.0.3", "10.0.0.3"),
        ("::ffff:a00:a", "10.0.0.10"),
        ("::10.0.0.2", "::a00:2"),
      ]

      as_shown(["10.0.0._", "DB8", "10.0", "10.0.0.0/24", ""])
        + (addresses.map(it => (it, it)) + respelled).map(((typed, ip)) => Value {
          typed,
          shown: address_in_order(ip),
          kind: :address,
        })
    }
    "at" | "last_polled_at" | "last_answered_at" => {
      dates: List<Text> =
        ["0001-01-01", "2027-02-28", "9999-12-31"] + List.filled_by(5, n => "2027-03-0{n + 1}")
      times: List<Text> = ["2027-03-03T00:00:00Z", "2027-03-04T01:00:00+01:00"]
      dates.map(it => Value { typed: it, shown: it, kind: :date })
        + times.map(it => Value { typed: it, shown: time_in_order(it), kind: :time })
    }
    "subject" => as_shown(["node", "link"])
    "kind" => as_shown(["added", "changed", "removed"])
    "cause" => as_shown(["answer", "failure", "unregistered", "start"])
    "engineer" => as_shown(["ann", "Ann", "bob"])
    "state" | "old_state" => as_shown(["confirmed", "one_sided"])
    "failure" => as_shown(["unreachable", "timed_out", "bad_reply"])
    "status" | "old_status" if listing is not :addresses =>
      as_shown(["answering", "silent", "unpolled"])
    else => as_shown(["pending", "answering", "failing"])
  }
}

fn pick<T: Copy>(edit rng: Rng, choices: [T]) -> T { copy choices[rng.below(choices.size)] }

fn random_search(edit rng: Rng, listing: Listing, depth: Int) -> Search {
  fields: List<Text> = match listing {
    :links => ["device", "port", "peer", "peer_port", "state"]
    :nodes => ["device", "status"]
    :addresses => ["ip", "device", "status", "failure", "last_polled_at", "last_answered_at"]
    :changes => [
      "subject", "kind", "cause", "ip", "engineer", "device", "port", "peer", "peer_port",
    ] + ["at", "state", "status", "old_state", "old_status"]
  }

  field = pick(edit rng, fields)
  values = values_for(listing, field)
  operators = Operator.all.filter(it => it.mirrored is not none or values[0].kind is not :date)
  operator = pick(edit rng, operators)
  match rng.below(if depth == 0 { 5 } else { 11 }) {
    0 => :one_of(field, [pick(edit rng, values), pick(edit rng, values)])
    1 if listing is :links => :is_set(pick<Text>(edit rng, ["reported", "stale"]))
    1 if listing is :changes => :is_set(pick<Text>(edit rng, ["stale", "old_stale"]))
    2 if operator.mirrored is not none =>
      :compare_value_first(field, operator, pick(edit rng, values))
    5 if listing is :links => :related(:nodes, random_search(edit rng, :nodes, depth - 1))
    6 if listing is :links | :nodes =>
      :related(:addresses, random_search(edit rng, :addresses, depth - 1))
    7 => :negated(random_search(edit rng, listing, depth - 1))
    8 | 9 => :both(
      random_search(edit rng, listing, depth - 1),
      random_search(edit rng, listing, depth - 1),
    )
    10 => :either(
      random_search(edit rng, listing, depth - 1),
      random_search(edit rng, listing, depth - 1),
    )
    else => :compare(field, operator, pick(edit rng, values))
  }
}

// Returns how many items it found.
fn Lists.expect_search(self, listing: Listing, search: Search, limit: Int) -> Int {
  filter = search.text()
  if search.is_refused() {
    expect (filter, get_list("/{listing}", filter).status()) == (filter, 400)
    return 0
  }

  expected = @found_by(listing, search)
  expect (filter, read_all("/{listing}", filter, limit: limit)) == (filter, expected)
  expected.size
}

fn with_network(scene: fn(Lists)) {
  with_old_database(:with_long_names, [], () => {
    set_up_network()
    scene(Lists { items: Map.of(Listing.all, it => (it, read_all("/{it}", limit: 1000))) })
  })
}

test "a search finds just what a plain reading of it does, in pages of any size" {
  set_time_limit(5m)
  listing = each(Listing.all)
  with_network(lists => {
    expect [Listing.links, :nodes, :addresses].map(it => lists.items[it].size) == [9, 7, 22]
    expect lists.items[:changes].size > 30  // How many depends on the order of the first polls.
    for limit in 1..=10 {
      expect read_all("/{listing}", limit: limit) == lists.items[listing]
    }

    var rng = random.new(1), telling = 0
    for _ in 0..300 {
      search = random_search(edit rng, listing, depth: 3)
      found = lists.expect_search(listing, search, limit: 1 + rng.below(8))
      if 0 < found < lists.items[listing].size { telling += 1 }
    }

    expect telling > 100  // Enough of them found some items and left out others.
  })
}

// The random searches seldom come to the very edge of a range, so this tries each one.
test "each comparison with a day or an address finds all that lies in its range, and nothing else" {
  set_time_limit(5m)
  (listing, field) = each(
    (Listing.changes, "at"),
    (Listing.changes, "ip"),
    (Listing.addresses, "ip"),
    (Listing.addresses, "last_polled_at"),
    (Listing.addresses, "last_answered_at"),
  )

  with_network(lists => {
    for value in values_for(listing, field) {
      var searches: List<Search> = [:one_of(field, [value])]
      for operator in Operator.all.filter(it => it.mirrored is not none) {
        searches += [:compare(field, operator, value), :compare_value_first(field, operator, value)]
      }

      for search in searches {
        _ = lists.expect_search(listing, search, limit: 1000)
        if listing is :addresses {
          _ = lists.expect_search(:nodes, :related(listing, search), limit: 1000)
        }
      }
    }
  })
}

// Many parts of these would be respelled if they were whole addresses.
const look_alikes: List<(Text, Text)> = [
  ("10.0.0.1", mac),
  ("fe80::1", "AP001a.2b3c.4d5e"),
  ("2001:db8::1", "00-1A-2B-3C-4D-5E-01"),
  ("2001:db8::ffff:a00:1", "sw_00:1A:2B:3C:4D:5E"),
]

// These parts are also other spellings of a name, and so find that too.
const whole_addresses: List<(Text, Text)> = [
  ("001a.2b3c.4d5e", mac),
  ("00-1A-2B-3C-4D-5E", mac),
  ("::ffff:a00:1", "10.0.0.1"),
]

test "any part of a name, as a list shows it, finds just the names that have it" {
  set_time_limit(5m)
  (listing, field) = each((Listing.addresses, "ip"), (Listing.nodes, "device"))
  with_server(() => {
    for (ip, device) in look_alikes { add_device(ip, device, []) }

    wait_for_first_polls()
    items = read_all("/{listing}", limit: 1000)
    names = items.map(item => copy fields_of(item)[field])
    expect names.size == look_alikes.size
    for name in names {
      for start in 0..name.size {
        for end in start + 1..=name.size {
          part = name[start..end]
          operator: Operator = if start == 0 { :starts_with } else { :contains }
          filter = "{field} {operator.written} {json.quote(part)}"
          found =
            read_all("/{listing}", filter, limit: 1000).map(item => copy fields_of(item)[field])

          expected = names.filter(it => operator.holds(it, part) or whole_addresses.has((part, it)))
          expect (filter, found) == (filter, expected)
        }
      }
    }
  })
}
