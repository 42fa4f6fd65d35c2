// What a change is told when the disk is full or broken, or the memory is full.
import runtime
import server/scenarios { set_disk_fault }
import ./harness { refusal, send, send_all, states, with_server }
import ./libraries { assumed_pr, build_on_pr, derive_pr, proved_pr, store_chain, store_two_proofs }

with scenarios

const no_room = "ERR not_saved the server has no room"

// ## The disk

test "a lemma that can't be saved isn't there for later requests" {
  with_server(() => {
    set_disk_fault(:full)
    expect send("ann", "ADD a p") == no_room
    expect refusal("ann", "SHOW a") == "no_lemma"

    set_disk_fault(:ok)
    expect send("ann", "ADD a p") == "OK"
  })
}

test "a lemma whose sync failed may be on disk, so it isn't said to be unsaved" {
  with_server(() => {
    set_disk_fault(:error)
    expect refusal("ann", "ADD a p") == "maybe_saved"
  })
}

test "a first proof that fails to save is reported as an ADD is" {
  with_server(() => {
    build_on_pr()
    derive_pr("ann")
    is_full = each(true, false)
    set_disk_fault(if is_full { :full } else { :error })
    expect refusal("ann", "COMMIT pr") == if is_full { "not_saved" } else { "maybe_saved" }
    if is_full {
      expect send("ann", "SHOW pr") == assumed_pr and send("ann", "DEPENDENTS pq") == "OK"
      set_disk_fault(:ok)
      expect send("ann", "COMMIT pr") == proved_pr
    }
  })
}

test "a withdrawal or a restoration that fails to save is reported as an ADD is" {
  with_server(() => {
    send_all("ann", ["ADD a p", "ADD b q", "WITHDRAW b"])
    is_full = each(true, false)
    set_disk_fault(if is_full { :full } else { :error })
    expect refusal("ann", each("WITHDRAW a", "RESTORE b"))
      == if is_full { "not_saved" } else { "maybe_saved" }
  })
}

test "every change that a full disk refuses says that there's no room, and no other does" {
  with_server(() => {
    store_chain()
    send_all("ann", ["WITHDRAW a", "GOAL p", "APPLY spare"])
    is_full = each(true, false)
    set_disk_fault(if is_full { :full } else { :error })
    for request in ["ADD d p", "COMMIT d", "COMMIT b", "WITHDRAW spare", "RESTORE a"] {
      expect (send("ann", request) == no_room) == is_full
    }
  })
}

// ## Memory

// The simulated shortage is so deep that even the store's last reserve is gone.
test "a change that there's no memory for says so, and changes nothing" {
  with_server(() => {
    store_two_proofs()
    send_all("ann", ["ADD same p => p", "GOAL p => p", "USE 1"])
    runtime.simulate_memory_shortage(true)
    for request in ["ADD b p", "COMMIT b", "COMMIT same", "WITHDRAW pa"] {
      expect send("ann", request) == no_room
    }

    expect refusal("ann", "ADD pa p") == "name_taken"
    expect states(["pa", "ra", "b"]) == ["standing", "standing", "missing"]
    runtime.simulate_memory_shortage(false)
    expect send("ann", "COMMIT same") == "lemma same p => p\nproved\nOK"
  })
}
