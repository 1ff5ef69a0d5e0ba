import server/scenarios { anonymous }

const network: Str = """
  \{"devices": [
    \{"chassis_id": "x", "addresses": ["10.0.0.1", "2001:DB8::1", "::ffff:10.0.1.1"], "neighbors": [
      \{"local_port": "1", "remote_chassis_id": "y", "remote_port": "2"}]},
    \{"chassis_id": "y", "addresses": ["10.0.0.2"], "neighbors": [], "is_off": true}]}
  """

test "a device answers on each of its addresses, unless it's off" with scenarios {
  scenarios.run(
    main,
    settings: ["NETWORK=network.json"],
    files: [("network.json", network.bytes)],
    () => {
      for ip in ["10.0.0.1", "2001:db8::1", "10.0.1.1"] {
        reply = anonymous().get("/devices/{ip}/neighbors")
        expect reply.text_at("chassis_id") == "x"
          and reply.text_at("neighbors.0.remote_port") == "2"
      }

      expect anonymous().get("/devices/10.0.0.2/neighbors").status() == 404
      expect anonymous().get("/devices/10.0.0.3/neighbors").status() == 404
    },
  )
}
