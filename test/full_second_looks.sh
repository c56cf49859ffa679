#!/bin/bash
# Fills the list with 330 pairs of plumes, each in a district of its own and each with a rough
# second look. Every look is left unmatched, and upsets no fire.
. "$(dirname "$0")/lib/full.sh"

start_full_server
send_lines 1980 'BEGIN {
  for (n = 0; n < 330; n++) {
    west = 115 + 2 * (n % 20)
    south = -37 + 2 * int(n / 20)
    sight("ida", 0, 0, 38.8, 1, "00")
    sight("hope", 0, 0.2, 321.2, 1, "00")
    sight("camel", 0.1, 0.35, 270, 1, "00")
    sight("hope", 0, 0.2, 324.4, 1, "00")
    sight("camel", 0.1, 0.35, 274.5, 1, "00")
    sight("ida", 0, 0, 38.8, 2, "15")
  }
}
function sight(name, north, east, bearing, accuracy, minute) {
  stretch = cos(37 * 0.0174533) / cos(south * 0.0174533)
  printf "SIGHT %s-%d %.5f %.5f %s %s 2020-01-07T03:%s:00Z\n",
    name, n % 60, south + north, west + east * stretch, bearing, accuracy, minute
}'

echo REPORT >&3
read_report 1 1980
expect_count 330 '^FIRE confident'
expect_count 330 '^UNMATCHED.* ida-'

clear_list 1980
stop_server
