// Logins, and who may do what.
import server/scenarios { send_sigterm, start, write_bytes }
import ../main { with_server }
import ./desk { east, officer_token, say, send, west, west_token }

with scenarios

test "a stranger may do nothing, and a lookout may only speak for themselves" {
  with_server(() => {
    expect say("tower", "SIGHT {west}").starts_with("ERR denied")
    expect say("tower", "LOGIN LOOKOUT {west_token}") == "OK"
    expect say("tower", "SIGHT {west}") == "OK 1"
    for request in ["OFF west", "ON west -37 145 1"] { expect say("tower", request) == "OK" }

    forbidden: List<Text> = [
      "SIGHT {east}",
      "ON east -37 145 1",
      "OFF east",
      "CLEAR 1",
      "CLEAR BEFORE 2021-01-01T00:00:00Z",
      "BURN b -37 145 500 2020-01-07T00:00:00Z 2020-01-07T08:00:00Z",
      "CANCEL b",
      "REPORT",
      "TRAILS",
      "NAME ridge 1",
      "UNNAME ridge",
      "SIGHTINGS",
      "LOOKOUTS",
      "BURNS",
    ]
    for request in forbidden {
      for caller in ["tower", "stranger"] { expect say(caller, request).starts_with("ERR denied") }
    }

    expect send("desk", "SIGHTINGS") == "OK 1\nSIGHTING 1 {west}"
  })
}

test "a lookout's token doesn't make an officer, and a wrong token closes the connection" {
  with_server(() => {
    reply = write_bytes("tower", "LOGIN OFFICER {west_token}\nREPORT\n", 10s)
    expect reply.bytes() == "ERR token not accepted\n" and reply.is_closed()
  })
}

test "a token with a space in it can't log in, and the connection stays open" {
  token = "correct horse battery staple"
  with_server(() => {
    send_sigterm()
    start(["LOOKOUTS=ida:{token}"])
    reply = write_bytes("tower", "LOGIN LOOKOUT {token}\n", 10s)
    expect reply.bytes() == "ERR usage LOGIN OFFICER token, or LOGIN LOOKOUT token\n"
    expect not reply.is_closed() and say("tower", "LOGIN OFFICER {officer_token}") == "OK"
  })
}
