#!/bin/bash
# Checks the built server on real sockets: a confirmed upload survives a kill, and SIGTERM stops it.
set -e
source "$(dirname "$0")/helpers.sh"

start_server
expect_reply 'UPLOAD 1\nADD adit condor/1 10 90 0' 'OK 1 0'

kill_server
start_server
expect_reply 'UPLOAD 1\nADD adit condor/1 10 90 0' 'OK 0 0'

kill "$pid"
wait "$pid" || { echo "it didn't exit cleanly on SIGTERM"; exit 1; }
