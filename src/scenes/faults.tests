// Kills, power cuts and disk errors, at each point of a command.
import json
import server/scenarios { main_host, power_loss, run_command, write_file }
import /src/main { set_up, shelves, with_files, with_library }
import /src/outages { Outage, OutagePlan, Outages, most_writes }
import /src/samples { plain_costs }
import ./helpers/commands { ask, keep, start_keeper }
import ./helpers/disk { costs_on_disk }
import ./helpers/errands { Errand, crowd_folders, tight_costs }
import ./helpers/rules { expect_exact_recovery, expect_marks_suffice }

with Outages = OutagePlan {}

test "whatever fails during a change, the marks cover it and no book is lost" with scenarios {
  set_time_limit(300s)
  with_library(tight_costs, () => {
    if each(false, true) { crowd_folders() }

    // Each errand has a simulation of its own, so that faults are tried at all of its operations.
    at = each(0..Errand.all.size)
    process = start_keeper(Errand.all[..at].map(errand => errand.request))
    simulate(() => {
      process.type_text("{Errand.all[at].request}\n")
      process.close_input()
      _ = process.wait_for_exit(1h)
    })

    replies = process.stdout()
    for number, errand in Errand.all { errand.expect_outcome(replies.lines().get(number)) }
    expect_marks_suffice(costs_on_disk())
    expect_exact_recovery()
    for number, errand in Errand.all { errand.expect_outcome(replies.lines().get(number)) }
  })
}

test "whatever fails during a recovery, the next one is exact" with scenarios {
  set_time_limit(300s)
  with_library(tight_costs, () => {
    if each(false, true) { crowd_folders() }
    _ = start_keeper(Errand.all[..each(3, 4)].map(errand => errand.request))
    power_loss()
    _ = simulate(() => run_command(each("lib recover", "lib rescan", "lib rescan Fiction/Verne")))
    expect_marks_suffice(costs_on_disk())
    expect_exact_recovery()
  })
}

test "whatever fails during init, running it again makes the catalog" with scenarios {
  with_files(() => {
    write_file("costs.json", json.encode(plain_costs))
    _ = simulate(() => run_command("lib init --costs costs.json"))
    set_up(plain_costs)
    expect_exact_recovery()
  })
}

test "a keeper recovers from a change that fails halfway, and goes on" with scenarios {
  with_library(plain_costs, () => {
    main_host().edit_disk(disk => disk.denied = ["lib/New/Sub"])
    result = run_command(keep, input: "move guide.txt New/Sub/a\nlist\n")
    (first, rest) = result.stdout.cut('\n')
    expect result.exit_code == 3 and first.starts_with("failed: ")
    expect rest == "{shelves("scan")}ok\n" and shelves("scan").contains("New/")
  })
}

test "at whichever write the disk breaks for good, the request is answered" with scenarios {
  set_time_limit(300s)
  with_library(tight_costs, has_outages: true, () => {
    at = each(0..Errand.all.size)
    process = start_keeper(["save"] + Errand.all[..at].map(earlier => earlier.request))
    delay = each(0..=most_writes)
    Outages.outage = Outage { reason: :other, delay, fails_syncs: true }
    reply = ask(process, Errand.all[at].request)
    Errand.all[at].expect_outcome(reply.trim())
    if Outages.failed_writes == 0 {
      expect reply == "ok\n"
      return
    }

    // It can't recover, so it ends.
    expect delay < most_writes
    expect reply.starts_with("failed: ") and process.wait_for_exit(1m) == 1
    expect process.stderr().starts_with("shelves: \"lib/")
      and process.stderr().ends_with(": the system reported an error\n")
  })
}
