// How a keeper stops at a signal, or when nobody reads its replies.
import unix
import server/scenarios { HostProcess, power_loss, read_file, start_command, write_file }
import /src/main { shelves, with_library }
import /src/samples { plain_costs }
import ./helpers/commands { ask, at_each_file_operation, finish, keep, start_keeper }
import ./helpers/errands { Errand, tight_costs }

test "a keeper that's asked to stop saves first" with scenarios {
  with_library(plain_costs, () => {
    process = start_keeper(["remove guide.txt"])
    (signal, exit_code): (unix.SignalKind, Int) = each((:hup, 129), (:int, 130), (:term, 143))
    process.signal(signal)
    expect process.wait_for_exit(1m) == exit_code
    power_loss()
    expect shelves("recover") == "nothing to recheck\n"
    expect shelves("list") == shelves("scan")
  })
}

test "a keeper whose replies nobody reads saves and stops" with scenarios {
  with_library(plain_costs, () => {
    process = start_command(keep)
    process.close_output()
    process.type_text("remove guide.txt\nremove Poetry/odes.epub\n")
    expect process.wait_for_exit(1m) == 3
    expect shelves("recover") == "nothing to recheck\n"
    expect shelves("list") == shelves("scan") and shelves("list").contains("odes")
  })
}

test "a signal in the middle of a change lets it finish, and be saved" with scenarios {
  with_library(plain_costs, () => {
    process = start_keeper(["save"])
    _ = at_each_file_operation(
      () => some(process.signal(:term)),
      () => {
        process.type_text("add new.epub Drama/a\n")
        finish(process)
      },
    )

    power_loss()
    expect shelves("recover") == "nothing to recheck\n"
    expect shelves("list") == shelves("scan") and read_file("lib/Drama/a") == "a new book"
  })
}

// Sends the requests together, and the signal while the first is under way. The test is run again
// for each of its file operations. Returns false once there are no more.
fn interrupt_first(process: HostProcess, requests: [Str], signal: unix.SignalKind) -> Bool {
  earlier = process.stdout()
  (_, sent) = at_each_file_operation(
    () => if process.stdout() == earlier { some(process.signal(signal)) } else { none },
    () => ask(process, requests.join("\n")),
  )

  sent is not none
}

test "a signal while a book is copied lets that request be answered, and no later one"
    with scenarios {
  with_library(plain_costs, () => {
    write_file("inbox/big", "x".repeat(300_000))
    process = start_keeper(["save"])
    if not interrupt_first(process, ["add big one", "add big two"], :term) { return }

    // The first reply is the save's.
    expect (process.wait_for_exit(1m), process.stdout()) == (143, "ok\nok\n")
    expect read_file("lib/one") is not none and read_file("lib/two") is none
    expect shelves("marks") == ""
  })
}

test "whenever a signal comes, the request that's under way is the last that's done and answered"
    with scenarios {
  set_time_limit(300s)
  with_library(tight_costs, () => {
    (signal, exit_code): (unix.SignalKind, Int) = each((:hup, 129), (:int, 130), (:term, 143))
    requests = Errand.all.map(errand => errand.request)
    at = each(0..requests.size)
    process = start_keeper(["save"] + requests[..at])
    if not interrupt_first(process, requests[at..], signal) { return }

    expect (process.wait_for_exit(1m), process.stdout()) == (exit_code, "ok\n".repeat(at + 2))
    for number, errand in Errand.all {
      errand.expect_outcome(if number <= at { "ok" } else { "refused" })
    }

    expect shelves("marks") == ""
  })
}
