{"devices": [
  {"chassis_id": "00:1a:2b:00:00:01", "addresses": ["10.0.0.1", "10.0.1.1", "2001:db8::1"],
   "neighbors": [
     {"local_port": "Eth1", "remote_chassis_id": "00:1a:2b:00:00:02", "remote_port": "Gi0/48"},
     {"local_port": "Eth2", "remote_chassis_id": "00:1a:2b:00:00:03", "remote_port": "Gi0/48"}]},
  {"chassis_id": "001a.2b00.0002", "addresses": ["10.0.0.2"], "is_off": false,
   "neighbors": [
     {"local_port": "Gi0/48", "remote_chassis_id": "001a.2b00.0001", "remote_port": "Eth1"},
     {"local_port": "Gi0/7", "remote_chassis_id": "lobby-ap", "remote_port": "eth0"}]},
  {"chassis_id": "001a.2b00.0003", "addresses": ["10.0.0.3"],
   "neighbors": [
     {"local_port": "Gi0/48", "remote_chassis_id": "001a.2b00.0001", "remote_port": "Eth2"}]}
]}
