#!/bin/bash
# Fills the list with 1,000 hourly rounds on one smoke, and names every sighting. The lookouts take
# a day off after 600 rounds, so REPORT has one fire and TRAILS has two trails.
. "$(dirname "$0")/lib/full.sh"

rounds='BEGIN { for (n = 0; n < 1000; n++) two_post_round(n, 60 * (n < 600 ? n : n + 24)) }'

start_full_server
send_lines 2000 "$rounds"
echo REPORT >&3
read_report 1 2000
expect_count 1 '^FIRE'
expect_count 1998 '^  ALSO'

send_lines 2000 'BEGIN { for (n = 1; n <= 2000; n++) printf "NAME spot-%04d %d\n", n, n }'
echo TRAILS >&3
read_report 1 2000
expect_count 2 '^TRAIL'
expect_count 998 '^  WAS'
{ seq -s , -f 'spot-%04g' 1201 2000; seq -s , -f 'spot-%04g' 1 1200; } > names.txt
sed -n 's/.* names=//p' report.txt | cmp - names.txt || fail "the trails don't have their names"

# Clearing a full list makes room for as many again, and their ids go on from there.
clear_list 2000
send_lines 2000 "$rounds"
echo TRAILS >&3
read_report 2001 4000
stop_server
