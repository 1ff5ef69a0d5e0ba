// Plays the devices that a scene's service polls.
import json { Json }
import server/scenarios { FakeResponse, PeerRequest, Peers }

pub shared type FakeSimulator { pub replies: Map<Text, FakeResponse> = Map() }

pub FakeSimulator is Peers {
  fn respond(edit self, request: PeerRequest) -> FakeResponse {
    ["GET", "devices", ip, "neighbors"] = request.route else panic("the server only polls")
    @replies.get(ip) else FakeResponse { status: 504 }
  }
}

pub data Line is Json { local_port: Text, remote_chassis_id: Text, remote_port: Text }

// A line is like "1 y 2", where the device's port 1 sees port 2 of y. Only its own port may have
// spaces.
pub fn line_in(text: Str) -> Line {
  words = text.words().list()
  [_, .., remote_chassis_id, remote_port] = words else panic("three words or more")
  Line { local_port: words[..words.size - 2].join(" "), remote_chassis_id, remote_port }
}

pub fn FakeSimulator.answer(edit self, ip: Str, device: Str, lines: [Text], delay: Duration = 0s) {
  neighbors = lines.map(line => line_in(line))
  body = json.object().put("chassis_id", device).put("neighbors", neighbors).finish()
  @replies[ip] = FakeResponse { body, delay_ms: delay.ms() }
}

pub fn FakeSimulator.garble(edit self, ip: Str) { @replies[ip] = FakeResponse { body: "<html>" } }

pub fn FakeSimulator.switch_off(edit self, ip: Str) { _ = @replies.swap_remove(ip) }

// A reply from x, which has no neighbors, padded with spaces.
pub fn empty_table_of_size(bytes: Int) -> Text {
  body = `{"chassis_id":"x","neighbors":[]}`
  body + " ".repeat(bytes - body.size)
}

// The ways for a poll to go wrong, with the failure that each shows as.
pub table Fault | failure: Str {
  off           | "unreachable"
  hangs_up      | "unreachable"
  error_status  | "unreachable"
  redirect      | "unreachable"
  late          | "timed_out"
  garbled       | "bad_reply"
  no_table      | "bad_reply"
  bad_line      | "bad_reply"
  oversized     | "bad_reply"
}

pub fn FakeSimulator.break_down(edit self, ip: Str, fault: Fault) {
  body = empty_table_of_size(50)
  @replies[ip] = match fault {
    :off => return @switch_off(ip)
    :hangs_up => FakeResponse { status: 0 }
    :error_status => FakeResponse { status: 500, body }
    :redirect => FakeResponse {
      status: 307,
      headers: [("location", "/devices/10.0.0.2/neighbors")],
      body,
    }
    :late => FakeResponse { body, delay_ms: 6000 }
    :garbled => return @garble(ip)
    :no_table => FakeResponse { body: `{"chassis_id":"x"}` }
    :bad_line => FakeResponse { body: `{"chassis_id":"x","neighbors":[{"local_port":"1"}]}` }
    :oversized => FakeResponse { body: empty_table_of_size((4 << 20) + 1) }
  }
}
