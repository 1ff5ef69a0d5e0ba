import tasks
import server/scenarios { anonymous }
import ./helpers { register, with_server }

with scenarios

test "an address is registered once, however it's spelled" {
  with_server(() => {
    expect register("2001:DB8:0::1").text_at("ip") == "2001:db8::1"
    expect register("2001:db8::0:1").status() == 409
    expect register("10.0.0.1").status() == 201
    expect register("::ffff:10.0.0.1").status() == 409
  })
}

test "only an IP address can be registered" {
  with_server(() => {
    for ip in ["", "switch1", "10.0.0", "10.0.0.256", "010.0.0.1", "10.0.0.1/24", "../x"] {
      expect register(ip).status() == 400
    }
  })
}

test "when several engineers register an address at once, one of them adds it" {
  with_server(() => {
    statuses = simulate(only: [], () => tasks.map_index(3, _ => register("10.0.0.1").status()))
    expect statuses.sorted() == [201, 409, 409]
  })
}

test "a stranger can't register an address" {
  with_server(() => {
    expect anonymous().post("/addresses", `{"ip":"10.0.0.1"}`).status() == 401
  })
}
