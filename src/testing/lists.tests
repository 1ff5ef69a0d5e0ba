// Reads the service's lists, and describes each item in a line.
import json
import ./service { ann }

pub fn listed_links(filter: Str = "", as_of: Str? = none) -> List<Text> {
  listed("/links", filter, as_of, describe_link)
}

pub fn listed_nodes(filter: Str = "", as_of: Str? = none) -> List<Text> {
  listed("/nodes", filter, as_of, describe_node)
}

pub fn listed_changes(filter: Str = "") -> List<Text> {
  listed("/changes", filter, none, describe_change)
}

// Like "x:1 y:2 confirmed by both, stale".
fn describe_link(link: json.Node) -> Text {
  a = "{link.at("a_device").text()}:{link.at("a_port").text()}"
  b = "{link.at("b_device").text()}:{link.at("b_port").text()}"
  mark = if link.at("stale").bool() { ", stale" } else { "" }
  "{a} {b} {link.at("state").text()} by {link.at("reported_by").text()}{mark}"
}

// Like "x answering at [10.0.0.1 10.0.0.2]".
fn describe_node(node: json.Node) -> Text {
  addresses = node.at("addresses").decode<List<Text>>().join(" ")
  "{node.at("device").text()} {node.at("status").text()} at [{addresses}]"
}

// Like "unregistered 10.0.0.1 ann: removed y unpolled at [] -> null".
fn describe_change(change: json.Node) -> Text {
  origin = ["cause", "ip", "engineer"].filter_map(name => change.at(name).opt_text()).join(" ")
  sides = ["before", "after"].map(side => match change.at("subject").text() {
    _ if change.at(side).json() == "null" => "null"
    "node" => describe_node(change.at(side))
    else => describe_link(change.at(side))
  })

  "{origin}: {change.at("kind").text()} {sides.join(" -> ")}"
}

fn listed(
  path: Str,
  filter: Str,
  as_of: Str?,
  describe: fn(json.Node) -> Text fails json.Error,
) -> List<Text> {
  var query = "filter={filter.percent_encode()}"
  if as_of is some(time) { query += "&as_of={time.percent_encode()}" }
  page = json.parse(ann().get("{path}?{query}").body)
  var described = List<Text>()
  for item in page.at("items").items() { described.push(describe(item)) }
  described
}
