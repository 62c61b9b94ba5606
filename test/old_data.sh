#!/bin/bash
# Checks that data from before compasses had names still opens, and belongs to each crew's `main`.
# That build wrote before_compasses.tar.gz. It has README.md's two uploads, and one that was dropped.
set -e
here=$(dirname "$0")
source "$here/helpers.sh"
tar -xzf "$here/before_compasses.tar.gz" --no-same-owner

map=(
  'WARNING condor adit condor/1 llama llama/1 rosario 3.68 10.00'
  'MARKER adit 0.00 0.00 4200.00 0.00'
  'MARKER condor/1 40.00 0.00 4200.00 2.81'
  'MARKER rosario 100.00 0.00 4200.00 0.00'
  'MARKER llama/1 50.00 0.00 4200.00 3.51'
)
llama_leg='LEG llama rosario llama/1 50.00 270.00 0.00 used'

start_server
expect_reply SYNC 'MAP * full current 7' "${map[@]}" \
  'LEG condor adit condor/1 40.00 90.00 0.00 used' "$llama_leg"
expect_reply \
  'UPLOAD 3\nDROP adit condor/1 40 90@main 0\nADD adit condor/1 40 99@b 0\nCHECK b -9 0' 'OK 2 1'

kill_server
start_server
expect_reply SYNC 'MAP * full current 8' "${map[@]}" \
  'LEG condor adit condor/1 40.00 99.00@b 0.00 used' "$llama_leg" 'COMPASS condor b -9.00 0.00'
