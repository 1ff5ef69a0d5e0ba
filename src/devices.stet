// Asks a simulated device for its chassis id and its neighbor table.
import error
import json { Json }
import settings
import sql { Row }
import web
import ./chassis
import ./port_name
import ./topology { End, Neighbor, Report }

const poll_time = 5s

// The simulator answers for the device at each management address.
pub type Devices { simulator: web.Client }

pub fn from_settings() -> Devices {
  url = settings.url("SIMULATOR_URL") else fail settings.invalid("SIMULATOR_URL", "is required")
  Devices { simulator: web.Client { site: web.site(url), timeout: poll_time } }
}

pub type Failure = unreachable | timed_out | bad_reply
pub Failure is Json, Row

pub type Outcome = answered(Report) | failed(Failure)

const max_neighbors = 4096
const max_reply_bytes = 4 << 20

// LLDP allows a chassis id or a port id 255 bytes.
type Id = Text
  where it.size <= 255 and not it.is_blank() and it.bytes.all(c => c >= ' '),
    "must be 1 to 255 bytes, not blank and without control characters"

data Line { local_port: Id, remote_chassis_id: Id, remote_port: Id }
type Lines = List<Line> where it.size <= max_neighbors

// `neighbors` has no default, or a reply that left it out would erase the device's links.
data Reply is Json { chassis_id: Id, neighbors: Lines }

// This only fails if the poll couldn't be made, which says nothing about the device.
pub fn Devices.poll(self, address: Str) -> Outcome {
  // Nothing but a whole reply with the status 200 counts as an answer, and it's this address's.
  claim if succeeds and result is :answered(report) {
    report.address == address
      and not report.is_stale
      and any web.Client.send returned sent { sent is :response(reply) and reply.status == 200 }
  }

  claim before web.Client.send(_, _, call) { not call.truncate_body and not call.status_only }

  began = Clock.monotonic()
  var sent = ask(@simulator, address)

  // A server may close a kept connection just as it's used again, so only a new one can show that a
  // device is down. Giving every poll a new one would overflow a server's short queue of them.
  if looks_closed(sent) {
    left = poll_time - (Clock.monotonic() - began)
    if left <= 0s { return :failed(:timed_out) }
    network = web.Network { reuse: :never }
    sent = ask(web.Client { site: @simulator.site, timeout: left, network }, address)
  }

  match sent {
    :response(response) if response.status == 200 => read_reply(address, response.body)
    :not_sent(:too_many) => fail error.unavailable("there's no socket left for the poll")
    :response(_) | :not_sent(_) | :lost(_) => :failed(:unreachable)
    :timed_out | :truncated(_, :timed_out | :stalled | :out_of_time) => :failed(:timed_out)
    :too_large(_, _) | :truncated(_, _) => :failed(:bad_reply)
    :canceled(_) => fail error.unavailable("the poll was canceled")
    :invalid(why) => panic("a poll of an IP address is a valid request: {why}")
  }
}

fn ask(simulator: web.Client, address: Str) -> web.SendResult {
  simulator.send("/devices/{address}/neighbors", web.Request { max_body: max_reply_bytes })
}

// Some servers write a 408 as they close an idle connection.
fn looks_closed(sent: web.SendResult) -> Bool {
  sent is :lost(_) | :not_sent(:peer_closed) or sent.status() == 408
}

// One bad line fails the whole reply, since skipping it would take its link off the map.
fn read_reply(address: Str, body: [u8]) -> Outcome {
  reply = json.decode<Reply>(body) catch e {
    Log.line("the device at {address} sent a bad reply: {e}")
    return :failed(:bad_reply)
  }

  neighbors = neighbors_in(reply.neighbors)
  :answered(Report { address, device: chassis.spelling(reply.chassis_id), neighbors })
}

fn neighbors_in(lines: [Line]) -> List<Neighbor> {
  // It has each line with both of its ports shortened, and nothing else.
  claim every line in lines {
    any neighbor in result { is_read_as(line, neighbor) }
  }

  claim every neighbor in result {
    any line in lines { is_read_as(line, neighbor) }
  }

  var neighbors = lines.map(line => Neighbor {
    port: port_name.shortened(line.local_port),
    remote: End {
      device: chassis.spelling(line.remote_chassis_id),
      port: port_name.shortened(line.remote_port),
    },
  })

  // A table then equals the saved one, however the device orders, spells or repeats its lines.
  neighbors.sort()
  neighbors.dedup()
  neighbors
}

spec fn is_read_as(line: Line, neighbor: Neighbor) -> Bool {
  neighbor.port == port_name.shortened(line.local_port)
    and neighbor.remote.device == chassis.spelling(line.remote_chassis_id)
    and neighbor.remote.port == port_name.shortened(line.remote_port)
}
