// Reading lines, answering them, and closing a connection.
import server/scenarios { checkpoint, close, send_sigterm, set_disk_fault, wait, write_bytes }
import ./harness { refusal, send, send_all, with_server }
import ./libraries { store_odd_names }

with scenarios

test "a line that isn't a command closes the connection, and the lines after it aren't run" {
  with_server(() => {
    reply = write_bytes("stranger", "HELLO\nADD a p\n", 1s)
    expect reply.bytes() == "ERR unknown there's no such command\n"
    expect reply.is_closed()
    expect refusal("ann", "SHOW a") == "no_lemma"
  })
}

test "a syntax error says where it is, and leaves the connection open" {
  with_server(() => {
    expect send("ann", "ADD a p(x,)") == "ERR syntax column 11: expected a name"
    expect send("ann", "\r\nadd a p(x)\r") == "OK"
  })
}

// Otherwise a missing comma would store a lemma's first premise as a fact, for good.
test "a request with anything left over isn't run" {
  with_server(() => {
    send_all("ann", ["GOAL p => p", "USE 1"])
    for request in ["ADD a p q => r", "COMMIT a b", "BACK 0 1", "FIND p TO a", "FIND p FROM a b"] {
      expect refusal("ann", request) == "syntax"
    }

    expect send("ann", "COMMIT a") == "lemma a p => p\nproved\nOK"
  })
}

test "a lemma's name may be a number or a word of the protocol" {
  with_server(() => {
    store_odd_names()
    expect send("ann", "BASIS FROM FROM FROM") == "basis FROM standing\nOK"
    send_all("ann", ["GOAL q", "APPLY pair"])
    expect send("ann", "APPLY FROM 2") == "unifier\nsavepoint 2 q\ngoal 1 p\nOK"
    expect send("ann", "APPLY 2") == "unifier\nsavepoint 3 q\nOK"
    expect send("ann", "COMMIT GOAL") == "lemma GOAL q\nproved pair FROM 2\nOK"
    expect refusal("ann", "SHOW GOAL x") == "syntax"
    expect send("ann", "GOALS") == "savepoint 3 q\nOK"
  })
}

test "a line may have 512 KiB, and a longer one closes the connection" {
  with_server(() => {
    expect send("ann", "ADD a p".pad_end(512 * 1024)) == "OK"
    reply = write_bytes("ann", "ADD b p".pad_end(512 * 1024 + 1) + "\n", 10s)
    expect reply.bytes().starts_with("ERR too_long ") and reply.is_closed()
    expect refusal("bob", "SHOW b") == "no_lemma"
  })
}

test "a session ends with its connection, or after 8 hours of silence" {
  with_server(() => {
    stated = send("ann", "GOAL p")
    send_all("bob", ["GOAL q"])
    close("bob")
    expect refusal("bob", "GOALS") == "no_session"

    wait(7h + 50m, jumps: 10)
    expect send("ann", "GOALS") == stated
    wait(8h + 10m, jumps: 10)
    expect write_bytes("ann", "", 1s).is_closed()
  })
}

test "a reply doesn't wait for the requests that were sent after it" {
  with_server(() => {
    send_all("ann", ["GOAL p => p", "USE 1"])
    set_disk_fault(:slow(5s))
    expect send("ann", "ADD a q\nCOMMIT b\nADD c r") == "OK"
    expect write_bytes("ann", "", 10s).bytes() == "lemma b p => p\nproved\nOK\n"
    expect write_bytes("ann", "", 10s).bytes() == "OK\n"
  })
}

test "a shutdown doesn't wait for an idle client" {
  with_server(() => {
    expect send("ann", "ADD a p") == "OK"
    since = checkpoint()
    send_sigterm()
    expect since.exit_codes() == [0]
    expect checkpoint().at - since.at < 1000
  })
}
