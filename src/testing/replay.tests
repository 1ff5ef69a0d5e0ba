// Follows /changes as an engineer's script would, and holds each change to the history's rules.
// Nothing here calls the service's code.
import json
import time
import server/scenarios { TestClient }
import ./lists { read_all }
import ./service { ann }

// An item's subject and its names, which sort as the changes of one poll have to.
type Key = (Bool, List<Text>)

// Each item is its JSON.
pub data Replay { changes: List<Text> = [], items: Map<Key, Text> = Map() }

fn key_of(change: json.Doc) -> Key {
  item = change.at(if change.at("kind").text() == "removed" { "before" } else { "after" })
  is_link = change.at("subject").text() == "link"
  fields: List<Text> = if is_link {
    ["a_device", "a_port", "b_device", "b_port"]
  } else {
    ["device"]
  }

  (is_link, fields.map(field => item.at(field).text()))
}

fn time_of(change: json.Doc) -> Moment {
  time.parse(change.at("at").text()) else panic("it's RFC 3339")
}

fn expect_in_order(previous: json.Doc, change: json.Doc) {
  expect previous.at("number").int() < change.at("number").int()
  if time_of(previous) < time_of(change) { return }

  // They're from the same poll or unregistering.
  expect time_of(previous) == time_of(change) and key_of(previous) < key_of(change)
  for field in ["cause", "ip", "engineer"] {
    expect previous.at(field).json() == change.at(field).json()
  }
}

fn Replay.apply(edit self, text: Str) {
  change = json.parse(text)
  if @changes.last() is some(previous) { expect_in_order(json.parse(previous), change) }

  (key, before, after) = (key_of(change), change.at("before").json(), change.at("after").json())
  expect before == (@items.get(key) else "null") and before != after
  expect change.at("kind").text()
    == if before == "null" { "added" } else if after == "null" { "removed" } else { "changed" }

  if change.at("cause").text() == "failure" {
    expect after == before.replace(`"stale":false`, `"stale":true`).replace("answering", "silent")
  }

  if after == "null" { _ = @items.swap_remove(key) } else { @items[key] = after }
  @changes.push(text)
}

// Asks for the changes after the last that it has seen.
pub fn Replay.catch_up(edit self, client: TestClient = ann()) {
  seen = if @changes.last() is some(last) { json.parse(last).at("number").int() } else { 0 }
  for change in read_all("/changes", "number > {seen}", by: client) { @apply(change) }
}

fn Replay.expect_map(self, as_of: Str? = none, limit: Int? = none) {
  expect read_all("/nodes", "", as_of, limit) + read_all("/links", "", as_of, limit)
    == @items.keys().sorted().map(key => copy @items[key])
}

// The map mustn't be changing. The changes that were seen earlier have to be listed as they were.
pub fn Replay.expect_whole(edit self) {
  @catch_up()
  @expect_map()
  expect @changes == read_all("/changes")
}

pub fn expect_history_gives_map() {
  var replay = Replay {}
  replay.expect_whole()
}

// Compares the map as of each change, and just before it, with the changes up to then.
pub fn Replay.expect_past_maps(self) {
  var past = Replay {}, latest: Moment? = none
  for change in @changes {
    at = time_of(json.parse(change))
    if latest != at {
      if latest is some(earlier) { past.expect_map("{earlier}", limit: 3) }
      past.expect_map("{at - 1us}")
    }

    past.apply(change)
    latest = at
  }

  if latest is some(last) { past.expect_map("{last}") }
}
