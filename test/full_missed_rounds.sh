#!/bin/bash
# Fills the list with 999 rounds, 15 minutes apart, that a third tower misses after the first. That
# first fire confirms just the six in the next 90 minutes.
. "$(dirname "$0")/lib/full.sh"

start_full_server
send_lines 1999 'BEGIN {
  print "SIGHT camel -36.9 145.35 270 1", at(0)
  for (n = 0; n < 999; n++) two_post_round(n, 15 * n)
}'

echo TRAILS >&3
read_report 1 1999
expect_count 1 '^TRAIL'
expect_count 7 ' confident '

clear_list 1999
stop_server
