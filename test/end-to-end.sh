#!/bin/sh
# Runs the built mapper against the built simulator, and switches a device off and on.
set -e

network() {
  cat > next.json <<JSON
{"devices": [
  {"chassis_id": "x", "addresses": ["10.0.0.1", "10.0.0.2"],
   "neighbors": [{"local_port": "1", "remote_chassis_id": "y", "remote_port": "2"}]},
  {"chassis_id": "y", "addresses": ["10.0.0.3"], "is_off": $1,
   "neighbors": [{"local_port": "2", "remote_chassis_id": "x", "remote_port": "1"}]}]}
JSON
  mv next.json network.json
}

call() { curl -s -H "Authorization: Bearer $token" "$@"; }

# Waits up to a minute for a GET of the path to return this body.
becomes() {
  for _ in $(seq 300); do
    [ "$(call "$URL$1")" = "$2" ] && return
    sleep 0.2
  done
  echo "$1 returned $(call "$URL$1"), and not $2" >&2
  return 1
}

link() {
  printf '{"items":[{"a_device":"x","a_port":"1","b_device":"y","b_port":"2",'
  printf '"state":"confirmed","reported_by":"both","stale":%s}]}' "$1"
}

token=a-token-for-this-script
simulator_port=$((PORT + 1))
network false
NETWORK=network.json PORT=$simulator_port "$BIN/simulator" &
simulator=$!
ENGINEER_TOKENS=ann:$token SIMULATOR_URL=http://127.0.0.1:$simulator_port POLL_INTERVAL=1s "$PROGRAM" &
mapper=$!
trap 'kill $simulator $mapper; wait' EXIT

becomes /links '{"items":[]}'
for n in 1 2 3; do
  call -f -o /dev/null "$URL/addresses" -H 'content-type: application/json' -d "{\"ip\":\"10.0.0.$n\"}"
done

becomes /links "$(link false)"
becomes '/nodes?filter=device=%22x%22' \
  '{"items":[{"device":"x","status":"answering","addresses":["10.0.0.1","10.0.0.2"]}]}'

network true
becomes '/links?filter=stale' "$(link true)"
becomes '/nodes?filter=status=%22silent%22' \
  '{"items":[{"device":"y","status":"silent","addresses":["10.0.0.3"]}]}'

network false
becomes /links "$(link false)"
