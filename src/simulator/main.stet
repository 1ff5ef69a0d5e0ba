// Plays the devices of a small network, for the mapper to poll. NETWORK names a JSON file that
// describes them. It's read for each poll, so editing it unplugs a cable or switches a device off.
import addr { Addr }
import error
import json { Json }
import settings
import server/auth
import server/http { Anyone }
import server/verbs { Verbs }

data Neighbor { local_port: Text, remote_chassis_id: Text, remote_port: Text }

data Device {
  chassis_id: Text,
  addresses: List<Addr>,
  neighbors: List<Neighbor>,
  is_off: Bool = false,
}

data Network is Json { devices: List<Device> }
data Reply is Json { chassis_id: Text, neighbors: List<Neighbor> }

fn Device.answers_on(self, ip: Addr) -> Bool {
  not @is_off and @addresses.any(address => address.unmapped() == ip.unmapped())
}

fn answer(file: Path, ip: Addr) -> Reply {
  network = settings.json_file<Network>(file) catch e {
    Log.line("{e}")
    fail error.unavailable("the network's file can't be read")
  }

  device = error.found(network.devices.first_where(it => it.answers_on(ip)))
  Reply { chassis_id: device.chassis_id, neighbors: device.neighbors }
}

fn main() {
  host = settings.host("HOST") else "127.0.0.1"
  port = settings.port("PORT") else 8081
  file = settings.path("NETWORK") else fail settings.invalid("NETWORK", "is required")
  _ = settings.json_file<Network>(file)  // so that a mistake in it shows at the start
  http.serve(host, port, http.Config {}, auth.no_sign_in, http.json_errors, router => {
    router.read("GET /devices/:ip/neighbors", (_: Anyone, ip: Addr) => answer(file, ip))
  })
}
