// A history to test with, in which a cable is seen, is confirmed, goes stale and is moved. Each
// step checks the changes that it adds.
import server/scenarios { Peers, wait }
import ./fake_simulator { FakeSimulator }
import ./lists { added_by, time_of }
import ./service { add_device, ann, with_server }

with Peers = FakeSimulator {}

pub const core: Str = "core answering at [10.0.0.1]"
pub const core_twice: Str = "core answering at [10.0.0.1 10.0.1.1]"
pub const edge: Str = "edge answering at [10.0.0.2]"
pub const silent_edge: Str = "edge silent at [10.0.0.2]"
pub const cable: Str = "core:1 edge:7"
pub const moved: Str = "core:2 edge:7"

fn core_answers() {
  expect added_by(() => add_device("10.0.0.1", "core", ["1 edge 7"])) == [
    "answer 10.0.0.1: added null -> {core}",
    "answer 10.0.0.1: added null -> edge unpolled at []",
    "answer 10.0.0.1: added null -> {cable} one_sided by a",
  ]

  expect time_of(1) == time_of(2) and time_of(2) == time_of(3)
  expect added_by(() => wait(40s)).is_empty()
}

fn others_answer() {
  expect added_by(() => add_device("10.0.0.2", "edge", ["7 core 1"])) == [
    "answer 10.0.0.2: changed edge unpolled at [] -> {edge}",
    "answer 10.0.0.2: changed {cable} one_sided by a -> {cable} confirmed by both",
  ]

  expect added_by(() => add_device("10.0.1.1", "core", ["1 edge 7"]))
    == ["answer 10.0.1.1: changed {core} -> {core_twice}"]
  expect added_by(() => Peers.switch_off("10.0.1.1")).is_empty()
}

fn edge_fails_and_recovers() {
  expect added_by(() => Peers.switch_off("10.0.0.2")) == [
    "failure 10.0.0.2: changed {edge} -> {silent_edge}",
    "failure 10.0.0.2: changed {cable} confirmed by both -> {cable} confirmed by both, stale",
  ]

  expect time_of(6) < time_of(7) and time_of(7) == time_of(8)
  expect added_by(() => Peers.garble("10.0.0.2")).is_empty()
  expect added_by(() => Peers.answer("10.0.0.2", "edge", ["7 core 1"])) == [
    "answer 10.0.0.2: changed {silent_edge} -> {edge}",
    "answer 10.0.0.2: changed {cable} confirmed by both, stale -> {cable} confirmed by both",
  ]
}

pub fn ann_unregisters() {
  expect added_by(() => { expect ann().delete("/addresses/10.0.1.1").status() == 204 })
    == ["unregistered 10.0.1.1 ann: changed {core_twice} -> {core}"]
}

fn cable_moves() {
  expect added_by(() => Peers.answer("10.0.0.1", "core", ["2 edge 7"])) == [
    "answer 10.0.0.1: changed {cable} confirmed by both -> {cable} one_sided by b",
    "answer 10.0.0.1: added null -> {moved} one_sided by a",
  ]

  expect added_by(() => Peers.answer("10.0.0.2", "edge", ["7 core 2"])) == [
    "answer 10.0.0.2: removed {cable} one_sided by b -> null",
    "answer 10.0.0.2: changed {moved} one_sided by a -> {moved} confirmed by both",
  ]
}

// It leaves 15 changes.
pub fn with_cables_life(scene: fn()) {
  with_server(() => {
    core_answers()
    others_answer()
    edge_fails_and_recovers()
    ann_unregisters()
    cable_moves()
    scene()
  })
}
