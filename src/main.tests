// Scenes run the real main on a simulated network, disk and clock. These are on connections, and on
// starting and stopping. The others are in scenes/, with a file for each subject.
import server/scenarios { checkpoint, send_sigterm, start, write_bytes }
import ./scenes/desk { officer_token, say, send, token_for, west, west_token }

with scenarios

pub fn with_server(scenario: fn()) {
  scenarios.run(
    main,
    settings: [
      "--listen",
      "127.0.0.1:8090",
      "OFFICERS=jo:{officer_token}",
      "LOOKOUTS=West:{west_token},tower-0:{token_for(:tower_0)},Tower-1:{token_for(:tower_1)}",
    ],
    scenario,
  )
}

test "a slip keeps the connection open, and a line that isn't a command closes it" {
  with_server(() => {
    expect send("desk", "\r\nSIGHTINGS please") == "ERR usage SIGHTINGS"
    reply = write_bytes("desk", "HELLO\nSIGHT {west}\n", 1s)
    expect reply.bytes() == "ERR unknown command\n" and reply.is_closed()
    expect send("long", "x".repeat(5_000)) == "ERR long line"
    expect send("later", "SIGHTINGS") == "OK 0"
  })
}

test "a shutdown doesn't wait for an idle client" {
  with_server(() => {
    expect send("desk", "SIGHTINGS") == "OK 0"
    since = checkpoint()
    send_sigterm()
    expect since.exit_codes() == [0]
    expect checkpoint().at - since.at < 1000
  })
}

test "the server won't start if a lookout has an officer's token" {
  with_server(() => {
    send_sigterm()
    since = checkpoint()
    start(["LOOKOUTS=west:{officer_token}"])
    expect since.exit_codes() == [2]
  })
}

const new_token = "change-this-lookout-token"

// Restarts the server with one more lookout. Returns false if it wouldn't start, and otherwise
// expects that they can send a sighting.
fn starts_with_lookout(name: Str) -> Bool {
  send_sigterm()
  since = checkpoint()
  start(["LOOKOUTS=West:{west_token},{name}:{new_token}"])
  if since.exit_codes().is_empty() {
    expect say("tower", "LOGIN LOOKOUT {new_token}") == "OK"
    expect say("tower", "SIGHT {name} -37 145 38.8 1 2027-01-07T03:00:00Z") == "OK 1"
    return true
  }

  message = since.log_lines().join("\n")
  expect since.exit_codes() == [2] and since.output() == ""
  expect message.contains(name)
  expect not message.contains(new_token) and not message.contains(west_token)
  false
}

test "the server won't start if a lookout's name isn't valid, but capitals are fine" {
  (name, is_valid) = each(("mt_ida", false), ("Mt-Ida", true))
  with_server(() => { expect starts_with_lookout(name) == is_valid })
}

test "the server starts just when every lookout can send in their own name" {
  (piece, is_allowed) = each(
    ("z", true),
    ("Z", true),
    ("0", true),
    ("-", true),
    ("_", false),
    (".", false),
    ("'", false),
    (" ", false),
    ("é", false),
  )
  name = "a".repeat(each(1, 30, 31)) + "{piece}a"
  with_server(() => {
    expect starts_with_lookout(name) == (is_allowed and name.size <= 32)
  })
}

test "an officer's name can be anything" {
  with_server(() => {
    send_sigterm()
    start(["OFFICERS=duty_officer:{officer_token}"])
    expect send("desk", "SIGHT {west}") == "OK 1"
  })
}
