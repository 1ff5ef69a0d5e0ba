// Reads the service's lists.
import json
import time
import server/scenarios { Reply, TestClient }
import ./service { ann, wait_for_next_polls }

// Asks for one page.
pub fn get_list(
  path: Str,
  filter: Str = "",
  as_of: Str? = none,
  limit: Int? = none,
  after: Str = "",
  by: TestClient = ann(),
) -> Reply {
  var query = "filter={filter.percent_encode()}&after={after}"
  if as_of is some(then) { query += "&as_of={then.percent_encode()}" }
  if limit is some(size) { query += "&limit={size}" }
  by.get("{path}?{query}")
}

// Follows `next` to the end, and returns each item's JSON. Each page but the last has to be full.
pub fn read_all(
  path: Str,
  filter: Str = "",
  as_of: Str? = none,
  limit: Int? = none,
  by: TestClient = ann(),
) -> List<Text> {
  full_size = limit else 1000
  var items = List<Text>(), after = ""
  loop {
    reply = get_list(path, filter, as_of, limit, after, by)
    expect (filter, reply.status()) == (filter, 200)
    page = json.parse(reply.body)
    size = reply.int_at("items.size")
    for item in page.at("items").items() { items.push(item.json()) }
    expect size <= full_size
    after = page.at("next").opt_text() else return items
    expect size == full_size
  }
}

// The time of the nth change, counting from 1.
pub fn time_of(n: Int) -> Moment {
  time.parse(get_list("/changes").text_at("items.{n - 1}.at")) else panic("it's RFC 3339")
}

// ## Items in brief

pub fn listed_links(filter: Str = "", as_of: Str? = none) -> List<Text> {
  read_all("/links", filter, as_of).map(link => describe_link(json.parse(link).root()))
}

pub fn listed_nodes(filter: Str = "", as_of: Str? = none) -> List<Text> {
  read_all("/nodes", filter, as_of).map(node => describe_node(json.parse(node).root()))
}

pub fn listed_changes(filter: Str = "") -> List<Text> {
  read_all("/changes", filter).map(change => describe_change(json.parse(change).root()))
}

// Returns the changes that `step` and a round of polls add.
pub fn added_by(step: fn()) -> List<Text> {
  count = listed_changes().size
  step()
  wait_for_next_polls()
  copy listed_changes()[count..]
}

pub fn listed_ips(filter: Str) -> List<Text> {
  read_all("/addresses", filter).map(address => json.parse(address).at("ip").text())
}

pub fn change_numbers(filter: Str) -> List<Int> {
  read_all("/changes", filter).map(change => json.parse(change).at("number").int())
}

// Like "x:1 y:2 confirmed by both, stale".
fn describe_link(link: json.Node) -> Text {
  a = "{link.at("a_device").text()}:{link.at("a_port").text()}"
  b = "{link.at("b_device").text()}:{link.at("b_port").text()}"
  mark = if link.at("stale").bool() { ", stale" } else { "" }
  "{a} {b} {link.at("state").text()} by {link.at("reported_by").text()}{mark}"
}

// Like "x answering at [10.0.0.1 10.0.0.2]".
fn describe_node(node: json.Node) -> Text {
  addresses = node.at("addresses").decode<List<Text>>().join(" ")
  "{node.at("device").text()} {node.at("status").text()} at [{addresses}]"
}

// Like "unregistered 10.0.0.1 ann: removed y unpolled at [] -> null".
fn describe_change(change: json.Node) -> Text {
  origin = ["cause", "ip", "engineer"].filter_map(name => change.at(name).opt_text()).join(" ")
  sides = ["before", "after"].map(side => match change.at("subject").text() {
    _ if change.at(side).json() == "null" => "null"
    "node" => describe_node(change.at(side))
    else => describe_link(change.at(side))
  })

  "{origin}: {change.at("kind").text()} {sides.join(" -> ")}"
}
