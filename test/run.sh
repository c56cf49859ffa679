#!/bin/bash
# Checks that the built server keeps a sighting through a kill, and stops cleanly on SIGTERM.
. "$(dirname "$0")/lib/server.sh"

start_server --declination -1.5
ask 'SIGHT west -37 145.0 38.78 1 2020-01-07T14:00:00+11:00' 'OK 1'
ask 'SIGHT east -37 145.2 321.22 1 2020-01-07T14:01:00+11:00' 'OK 2'

kill -9 "$pid"
wait "$pid" 2> /dev/null || true
start_server --declination -1.5
ask 'SIGHT north -36.8 145.1 181.5M 1 2020-01-07T14:02:00+11:00' 'OK 3'
ask REPORT 'OK 4'
expect_line 'FIRE confident -36.90000 145.10000 *'

stop_server
