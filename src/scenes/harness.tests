// Runs the real main on a simulated network, disk and clock, and talks to it as a client would.
import server/scenarios { power_loss, start, wait, write_bytes }
import ../main

// ## The server

pub fn with_server(scenario: fn()) {
  scenarios.run(main.main, settings: ["--listen", "127.0.0.1:8090"], scenario)
}

// This loses whatever wasn't synced, and every connection.
pub fn cut_power_and_restart() {
  power_loss()
  start([])
}

// A save may go on after its client has lost the connection or stopped waiting.
pub fn wait_for_slow_saves() { wait(1m) }

// ## Its clients

// Sends a request on the named connection, which stays open. The reply is empty if there was none.
pub fn send(connection: Str, request: Str) -> Text {
  write_bytes(connection, "{request}\n", 10s).bytes().utf8_lossy().trim_end()
}

// Each request has to succeed.
pub fn send_all(connection: Str, requests: [Str]) {
  for request in requests { expect send(connection, request).ends_with("OK") }
}

// Returns the word that follows ERR in the reply, or none if the request wasn't refused.
pub fn refusal(connection: Str, request: Str) -> Text? {
  reply = send(connection, request)
  (try reply.strip_prefix("ERR ")).cut(' ').0
}

// The state that SHOW gives for each lemma.
pub fn states(names: [Str]) -> List<Text> { names.map(name => state(name)) }

pub fn state(name: Str) -> Text {
  reply = send("observer", "SHOW {name}")
  match reply.lines() {
    [_, _, "OK"] => "standing"
    [_, _, "withdrawn", "OK"] => "withdrawn"
    [_, _, "suspended", causes, "OK"] if causes.starts_with("because ") => "suspended"
    [refused] if refused.starts_with("ERR no_lemma ") => "missing"
    else => panic("SHOW gives a lemma, or says that there's none")
  }
}
