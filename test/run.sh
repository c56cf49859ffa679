#!/bin/bash
# Checks that the built server keeps a sighting through a kill, and stops cleanly on SIGTERM.
# The test runner sets PROGRAM and PORT.
set -e
trap 'kill "$pid" 2> /dev/null || true' EXIT
export OFFICERS=jo:officer-0123456789

connect() { exec 3<> "/dev/tcp/127.0.0.1/$PORT"; }

# Fails unless the next line from the server matches the pattern $1.
expect_line() {
  read -r -t 20 line <&3 || line='no reply'
  [[ "$line" == $1 ]] || { echo "expected $1, but got $line"; exit 1; }
}

ask() {
  echo "$1" >&3
  expect_line "$2"
}

start_server() {
  "$PROGRAM" --listen "127.0.0.1:$PORT" --declination -1.5 &
  pid=$!
  for _ in $(seq 200); do
    (connect) 2> /dev/null && break
    sleep 0.1
  done
  connect
  ask 'LOGIN OFFICER officer-0123456789' OK
}

start_server
ask 'SIGHT west -37 145.0 38.78 1 2020-01-07T14:00:00+11:00' 'OK 1'
ask 'SIGHT east -37 145.2 321.22 1 2020-01-07T14:01:00+11:00' 'OK 2'

kill -9 "$pid"
wait "$pid" 2> /dev/null || true
start_server
ask 'SIGHT north -36.8 145.1 181.5M 1 2020-01-07T14:02:00+11:00' 'OK 3'
ask REPORT 'OK 4'
expect_line 'FIRE confident -36.90000 145.10000 *'

kill "$pid"
wait "$pid"
