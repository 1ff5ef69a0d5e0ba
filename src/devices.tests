fn poll_answered_by(status: u16, body: Str) -> Outcome { poll_ending(web.reply(status, body)) }

fn poll_ending(take result: web.SendResult) -> Outcome { poll_getting([result]) }

fn poll_getting(take replies: List<web.SendResult>) -> Outcome {
  var http = web.FakeHttp { replies }
  devices = Devices { simulator: web.Client { site: web.site("https://simulator.example") } }
  with Http = edit http { devices.poll("10.0.0.1") }
}

fn reply_with(line: Str, times: Int = 1) -> Text {
  `{"chassis_id":"x","neighbors":[` + List.filled(times, "{line}").join(",") + "]}"
}

const good_line: Str = `{"local_port":"1","remote_chassis_id":"y","remote_port":"2"}`

test "a reply becomes a report, with its MAC addresses in one spelling" {
  body = """
    \{"chassis_id": "00-1A-2B-3C-4D-5E", "uptime": 7, "neighbors": [
      \{"local_port": "Gi0/1", "remote_chassis_id": "001a.2b3c.4d5f", "remote_port": "Eth2"}]}
    """

  expect poll_answered_by(200, body) == :answered(Report {
    address: "10.0.0.1",
    device: "00:1a:2b:3c:4d:5e",
    neighbors: [
      Neighbor { port: "Gi0/1", remote: End { device: "00:1a:2b:3c:4d:5f", port: "Eth2" } },
    ],
  })
}

test "a reply without a whole table is a failed poll, and not an empty table" {
  body = each(
    "",
    `{}`,
    `{"chassis_id":"x"}`,
    `{"chassis_id":"x","neighbors":null}`,
    `{"chassis_id":"x","neighbors":[{"local_port":"1"}]}`,
    `{"chassis_id":"x","neighbors":[`,
    `{"neighbors":[]}`,
  )

  expect poll_answered_by(200, body) == :failed(:bad_reply)
}

test "an id can't be blank, too long or hold a control character" {
  id = json.quote(each("", " ", "a\u{0}b", "a\nb", "a".repeat(256)))
  body = reply_with(good_line).replace(each(`"x"`, `"1"`, `"y"`, `"2"`), id)
  expect poll_answered_by(200, body) == :failed(:bad_reply)
}

test "a table may have 4,096 lines" {
  expect poll_answered_by(200, reply_with(good_line, 4096)) is :answered(_)
  expect poll_answered_by(200, reply_with(good_line, 4097)) == :failed(:bad_reply)
}

test "only a 200 is an answer" {
  expect poll_answered_by(each(206, 301, 404, 504), reply_with(good_line)) == :failed(:unreachable)
}

test "a poll that runs out of time partway through the table has timed out" {
  expect poll_ending(:truncated(200, :timed_out)) == :failed(:timed_out)
}

test "a poll that this process had no socket for says nothing about the device" {
  expect poll_ending(:not_sent(:too_many)) fails error.Error { status: 503, .. }
}

test "a poll whose connection was closed is asked once more, and no other is" {
  closed: web.SendResult = each(:lost(:no_response), :not_sent(:peer_closed), web.reply(408))
  answer = web.reply(200, reply_with(good_line))
  expect poll_getting([closed, answer]) is :answered(_)
  expect poll_getting([closed, closed, answer]) == :failed(:unreachable)
  expect poll_getting([web.reply(503), answer]) == :failed(:unreachable)
}
