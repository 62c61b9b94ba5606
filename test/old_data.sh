#!/bin/bash
# Checks that data from before compasses had names still opens, and belongs to each crew's `main`.
# That build wrote before_compasses.tar.gz. It has README.md's two uploads, and one that was dropped.
set -e
here=$(dirname "$0")
trap 'kill "$pid" 2> /dev/null || true' EXIT
export CREWS=condor:condor-0123456789ab,llama:llama-0123456789ab
tar -xzf "$here/before_compasses.tar.gz" --no-same-owner
cp "$here/../site.example.json" site.json

connect() { exec 3<> "/dev/tcp/127.0.0.1/$PORT"; }

# Sends the request $1, and exits with an error unless the reply's lines match the other arguments.
expect_reply() {
  printf '%b\n' "$1" >&3
  for expected in "${@:2}"; do
    read -r -t 20 reply <&3 || reply='no reply'
    [[ $reply == $expected ]] || { echo "$1 gave $reply, and not $expected"; exit 1; }
  done
}

start_server() {
  "$PROGRAM" --listen "127.0.0.1:$PORT" --site site.json &
  pid=$!
  for _ in $(seq 100); do
    (connect) 2> /dev/null && break
    sleep 0.1
  done
  connect
  expect_reply 'HELLO condor-0123456789ab' 'OK condor'
}

map=(
  'WARNING condor adit condor/1 llama llama/1 rosario 3.68 10.00'
  'MARKER adit 0.00 0.00 4200.00 0.00'
  'MARKER condor/1 40.00 0.00 4200.00 2.81'
  'MARKER rosario 100.00 0.00 4200.00 0.00'
  'MARKER llama/1 50.00 0.00 4200.00 3.51'
)
llama_leg='LEG llama rosario llama/1 50.00 270.00 0.00 used'

start_server
expect_reply SYNC 'MAP * full current 7' "${map[@]}" \
  'LEG condor adit condor/1 40.00 90.00 0.00 used' "$llama_leg"
expect_reply \
  'UPLOAD 3\nDROP adit condor/1 40 90@main 0\nADD adit condor/1 40 99@b 0\nCHECK b -9 0' 'OK 2 1'

kill -9 "$pid"
wait "$pid" 2> /dev/null || true
start_server
expect_reply SYNC 'MAP * full current 8' "${map[@]}" \
  'LEG condor adit condor/1 40.00 99.00@b 0.00 used' "$llama_leg" 'COMPASS condor b -9.00 0.00'
