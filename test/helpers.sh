# Helpers for the scripts that talk to the built server as condor, with site.example.json.
# The test runner sets PROGRAM and PORT, and starts each script in an empty folder.
trap 'kill "$pid" 2> /dev/null || true' EXIT
export CREWS=condor:condor-0123456789ab,llama:llama-0123456789ab
cp "$(dirname "${BASH_SOURCE[0]}")/../site.example.json" site.json

connect() { exec 3<> "/dev/tcp/127.0.0.1/$PORT"; }

# Sends the request $1, and exits with an error unless the reply's lines match the other arguments.
expect_reply() {
  printf '%b\n' "$1" >&3
  for expected in "${@:2}"; do
    read -r -t 20 reply <&3 || reply='no reply'
    [[ $reply == $expected ]] || { echo "$1 gave $reply, and not $expected"; exit 1; }
  done
}

start_server() {
  "$PROGRAM" --listen "127.0.0.1:$PORT" --site site.json &
  pid=$!
  for _ in $(seq 100); do
    (connect) 2> /dev/null && break
    sleep 0.1
  done
  connect
  expect_reply 'HELLO condor-0123456789ab' 'OK condor'
}

kill_server() {
  kill -9 "$pid"
  wait "$pid" 2> /dev/null || true
}
