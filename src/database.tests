// No route or job should be able to break the database's rules, so these send it plain statements.
import sql
import server/scenarios { Peers }
import ./testing/direct_sql { Step, in_one_transaction }
import ./testing/fake_simulator { FakeSimulator }
import ./testing/lists { listed_links, listed_nodes }
import ./testing/service { register, wait_for_first_polls, wait_for_next_polls, with_server }

with scenarios, Peers = FakeSimulator {}

// x has two addresses, y has stopped answering, z is only seen, and 10.0.0.4 has never answered.
fn with_network(scene: fn()) {
  with_server(() => {
    for ip in ["10.0.0.1", "10.0.0.2"] { Peers.answer(ip, "x", ["1 y 2", "2 z 1"]) }
    Peers.answer("10.0.0.3", "y", ["2 x 1"])
    for n in 1..=4 { _ = register("10.0.0.{n}") }
    wait_for_first_polls()
    Peers.switch_off("10.0.0.3")
    wait_for_next_polls()
    scene()

    expect listed_links() == ["x:1 y:2 confirmed by both, stale", "x:2 z:1 one_sided by a"]
    expect listed_nodes()
      == ["x answering at [10.0.0.1 10.0.0.2]", "y silent at [10.0.0.3]", "z unpolled at []"]
  })
}

// Sends the statements in one transaction.
fn outcome_of(statements: [Sql]) -> Text {
  in_one_transaction(statements.map(it => Step.send(it))) catch e { return "{e.detail()}" }
  "committed"
}

fn expect_refused(rule: Str, statements: [Sql]) {
  outcome = outcome_of(statements)
  expect (outcome, outcome.contains(rule)) == (outcome, true)
}

const touch_x: Sql = "update report set is_stale = is_stale where address = '10.0.0.1'"
const touch_y: Sql = "update report set is_stale = is_stale where address = '10.0.0.3'"

test "a report can't be changed unless its device's links then match the reports" {
  with_network(() => {
    expect outcome_of([touch_x, touch_y]) == "committed"

    mistakes: [Sql] = [
      "delete from link where b_device = 'y'",
      "insert into link values ('x', '9', 'y', '9', 'one_sided', 'a', false)",
      "update link set state = 'one_sided', reported_by = 'a' where b_device = 'y'",
      "update link set stale = false where b_device = 'y'",
      "delete from neighbor where remote_device = 'y'",
    ]

    for mistake in mistakes {
      for touch in [touch_x, touch_y] { expect_refused("links_match_reports", [touch, mistake]) }
    }

    one_sided_mistakes: [Sql] = [
      "update link set state = 'confirmed', reported_by = 'both' where b_device = 'z'",
      "update link set reported_by = 'b' where b_device = 'z'",
      "update link set stale = true where b_device = 'z'",
    ]

    for mistake in one_sided_mistakes { expect_refused("links_match_reports", [touch_x, mistake]) }
  })
}

test "a report can't be added, removed or moved without its links being merged again" {
  with_network(() => {
    expect_refused("links_match_reports", [
      "insert into report values ('10.0.0.4', 'z', true)",
      "insert into neighbor values ('10.0.0.4', '1', 'x', '2')",
    ])

    expect_refused("links_match_reports", ["delete from report where device = 'y'"])
    expect_refused("links_match_reports", [
      "update report set device = 'z' where address = '10.0.0.2'",
    ])
  })
}

test "an address that has answered is in its device's node, once, and in no other" {
  with_network(() => {
    mistakes: [Sql] = [
      "update node set addresses = array['10.0.0.3', '10.0.0.3'] where device = 'y'",
      "update node set addresses = array['10.0.0.1', '10.0.0.3'] where device = 'y'",
      "update node set addresses = array['10.0.0.1'] where device = 'x'",
      "update node set addresses = array['10.0.0.4'] where device = 'z'",
      "insert into node values ('w', 'answering', array['10.0.0.1'])",
      "update node set status = 'answering' where device = 'y'",
      "update node set status = 'silent' where device = 'x'",
      "update node set status = 'silent' where device = 'z'",
    ]

    for mistake in mistakes { expect_refused("node_matches_reports", [mistake]) }
    expect_refused("report_has_node", ["delete from link", "delete from node where device = 'y'"])
  })
}

test "an address can't be failing with a current report, or lose its report" {
  with_network(() => {
    mistakes: [Sql] = [
      "update address set status = 'failing', failure = 'timed_out' where ip = '10.0.0.1'",
      "update address set status = 'answering', failure = null where ip = '10.0.0.3'",
      "update address set device = 'y' where ip = '10.0.0.1'",
      "update address set device = null where ip = '10.0.0.1'",
      "update address set device = 'z' where ip = '10.0.0.4'",
    ]

    for mistake in mistakes { expect_refused("report_matches_last_poll", [mistake]) }
  })
}

test "a failing address can't lose a line, even if the map is merged again to match" {
  with_network(() => {
    expect_refused("failed_poll_keeps_lines", [
      "delete from neighbor where address = '10.0.0.3'",
      "update link set state = 'one_sided', reported_by = 'a', stale = false where b_device = 'y'",
      touch_y,
    ])

    // The rule is checked at the commit, so a line that's deleted and written again isn't lost.
    rewritten = outcome_of([
      "delete from report where address = '10.0.0.3'",
      "insert into report values ('10.0.0.3', 'y', true)",
      "insert into neighbor values ('10.0.0.3', '2', 'x', '1')",
    ])

    expect rewritten == "committed"
  })
}

test "a link's state agrees with who reports it, and its ends are nodes and in order" {
  with_network(() => {
    expect_refused("confirmed_by_both", ["update link set state = 'confirmed'"])
    expect_refused("link_b_device_fkey", ["delete from node where device = 'z'"])
    expect_refused("lesser_end_first", ["update link set a_device = b_device, b_device = a_device"])
  })
}

test "a change can't be altered or removed" {
  with_network(() => {
    expect_refused("change_never_alters", ["update change set engineer = 'bob' where number = 1"])
    expect_refused("change_is_kept", ["delete from change where number = 1"])
  })
}

test "a failure can't be recorded as doing more than make a link stale or a node silent" {
  with_network(() => {
    mistakes: [Sql] = [
      "null, null, null, null, null, 'silent', array['1'], null, null, null",
      "'answering', array['1'], null, null, null, null, null, null, null, null",
      "'silent', array['1'], null, null, null, 'answering', array['1'], null, null, null",
      "'answering', array['1', '2'], null, null, null, 'silent', array['1'], null, null, null",
      "null, null, null, null, null, null, null, 'one_sided', 'a', true",
      "null, null, 'one_sided', 'a', false, null, null, null, null, null",
      "null, null, 'one_sided', 'a', true, null, null, 'one_sided', 'a', false",
      "null, null, 'one_sided', 'a', false, null, null, 'one_sided', 'b', true",
      "null, null, 'confirmed', 'both', false, null, null, 'one_sided', 'a', true",
    ]

    for mistake in mistakes {
      expect_refused("failure_only_marks", [
        """
          insert into change (at, cause, subject, kind, a_device, b_device,
            old_status, old_addresses, old_state, old_reported_by, old_stale,
            status, addresses, state, reported_by, stale)
          values (now(), 'failure', '', '', 'x', 'y', {mistake})
          """,
      ])
    }
  })
}
