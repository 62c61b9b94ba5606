#!/bin/bash
# Checks the built server on real sockets: a confirmed upload survives a kill, and SIGTERM stops it.
# The test runner sets PROGRAM and PORT.
set -e
trap 'kill "$pid" 2> /dev/null || true' EXIT
export CREWS=condor:condor-0123456789ab

cat > site.json << END
{ "warning_distance": 10, "nearby_distance": 30,
  "entrances": { "adit": { "east": 0, "north": 0, "up": 4200 } } }
END

connect() { exec 3<> "/dev/tcp/127.0.0.1/$PORT"; }

# Sends the request $1, and exits with an error unless the reply's first line matches $2.
expect_reply() {
  printf '%b\n' "$1" >&3
  read -r -t 20 reply <&3 || reply='no reply'
  [[ $reply == $2 ]] || { echo "$1 gave $reply"; exit 1; }
}

start_server() {
  "$PROGRAM" --listen "127.0.0.1:$PORT" --site site.json &
  pid=$!
  for _ in $(seq 100); do
    (connect) 2> /dev/null && break
    sleep 0.1
  done
  connect
  expect_reply 'HELLO condor-0123456789ab' 'OK condor'
}

start_server
expect_reply 'UPLOAD 1\nADD adit condor/1 10 90 0' 'OK 1 0'

kill -9 "$pid"
wait "$pid" 2> /dev/null || true
start_server
expect_reply 'UPLOAD 1\nADD adit condor/1 10 90 0' 'OK 0 0'

kill "$pid"
wait "$pid" || { echo "it didn't exit cleanly on SIGTERM"; exit 1; }
