# Starts the built server and talks to it, for the scripts in test/. The test runner sets PROGRAM
# and PORT, and gives each script an empty folder.
set -e
trap 'kill "$pid" 2> /dev/null || true' EXIT
export OFFICERS=jo:officer-0123456789

fail() { echo "$1"; exit 1; }

# Fails unless the next line from the server matches the pattern $1. The connection is $2, or 3.
expect_line() {
  read -r -t 20 line <&"${2:-3}" || line='no reply'
  [[ "$line" == $1 ]] || fail "expected $1, but got $line"
}

# Sends $1, and expects the reply $2. The connection is $3, or 3.
ask() {
  echo "$1" >&"${3:-3}"
  expect_line "$2" "$3"
}

# Opens connection $1, as an officer.
connect() {
  eval "exec $1<> /dev/tcp/127.0.0.1/$PORT"
  ask 'LOGIN OFFICER officer-0123456789' OK "$1"
}

# Passes on any arguments, and opens connection 3.
start_server() {
  "$PROGRAM" --listen "127.0.0.1:$PORT" "$@" &
  pid=$!
  for _ in $(seq 200); do
    (exec 3<> "/dev/tcp/127.0.0.1/$PORT") 2> /dev/null && break
    sleep 0.1
  done
  connect 3
}

# Fails unless the server stops cleanly on SIGTERM.
stop_server() {
  kill "$pid"
  wait "$pid"
}
