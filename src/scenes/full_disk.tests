// What still works while the disk is full or read-only.
import io
import system
import server/scenarios {
  CommandResult, main_host, power_loss, remove_file, run_command, start_command, write_file,
}
import /src/energy { Costs }
import /src/main { docs, example_costs, round_costs, shelves, two_shelves, with_library }
import /src/outages { Outage, OutagePlan, Outages, most_writes }
import /src/places { Place }
import /src/samples { plain_costs }
import /src/store
import ./helpers/commands { ask, expect_refusal, finish, keep, loss_warning, start_keeper }
import ./helpers/disk { change_costs, costs_on_disk, damage, set_free_bytes, state_of_disk }
import ./helpers/errands { Errand, crowd_folders, docs_changes, docs_marks, tight_costs }
import ./helpers/rules { expect_exact_recovery, expect_marks_suffice, is_book_under }

with Outages = OutagePlan {}

// Leaves a new book in the folder A of `two_shelves`, under a shelf mark.
fn add_book_and_kill() {
  start_keeper(["add n A/n.epub"]).signal(:kill)
  expect shelves("marks") == "shelf A/\n"
}

fn unsaved_warning(state: Str) -> Text {
  "shelves: the catalog wasn't saved: \"lib/.shelves/catalog\": the disk is {state}\n"
}

fn no_room_for(file: Str) -> Text { "refused: \"lib/.shelves/{file}\": the disk is full\n" }

test "a library with marks is listed on a disk that's full or read-only" with scenarios {
  with_library(example_costs(), two_shelves, has_outages: true, () => {
    add_book_and_kill()
    state = each("read-only", "full")
    if state == "full" { set_free_bytes(0) } else { Outages.outage = Outage { reason: :read_only } }
    books = shelves("scan")
    expect books.contains("A/n.epub")
    expect run_command("lib list")
      == CommandResult { stdout: books, stderr: unsaved_warning(state) }
    for command in ["recover", "rescan", "rescan B", "init --costs costs.json"] {
      result = run_command("lib {command}")
      expect (result.exit_code, result.stdout) == (1, "") and result.stderr.contains(state)
    }

    expect shelves("marks") == "shelf A/\n"
    write_file("lib/.shelves/catalog", "")
    expect run_command("lib list")
      == CommandResult { stdout: books, stderr: loss_warning + unsaved_warning(state) }
  })
}

// What else a restart may find, besides a mark.
type Mishap = nothing | leftover_copy | lost_catalog | lost_marks | lowered_limit

// Rechecking A costs 16,060, and B 6,020.
const lowered_limit = 16_000

fn Mishap.happen(self) {
  match self {
    :nothing => {}
    :leftover_copy => write_file("lib/.shelves/incoming", "half a book")
    :lost_catalog => remove_file("lib/.shelves/catalog")
    :lost_marks => damage("lib/.shelves/marks", :one_bit)
    :lowered_limit => change_costs(Costs { ..costs_on_disk(), recheck_limit: lowered_limit })
  }
}

test "whenever the disk fills or turns read-only, a listing is exact" with scenarios {
  set_time_limit(120s)
  with_library(example_costs(), two_shelves, has_outages: true, () => {
    add_book_and_kill()
    mishap = each(Mishap.all)
    mishap.happen()
    books = shelves("scan")
    (reason, state): (system.FsError, Str) = each((:full, "full"), (:read_only, "read-only"))
    delay = each(0..=most_writes)
    Outages.outage = Outage { reason, delay, fails_syncs: each(true, false) }
    result = run_command("lib list")
    expect (result.exit_code, result.stdout) == (0, books)

    warnings = result.stderr.trim_prefix(loss_warning).lines()
    if Outages.failed_writes == 0 {
      expect warnings.is_empty() and shelves("marks") == ""
    } else {
      expect delay < most_writes  // So no write was left out.
      expect warnings is [warning]
        and warning.starts_with("shelves: the catalog wasn't saved: ")
        and warning.ends_with(": the disk is {state}")
    }

    power_loss()
    Outages.outage = none
    expect run_command("lib list").stdout == books
    expect_exact_recovery()
  })
}

test "any other disk error in a restart's save is still an error" with scenarios {
  with_library(example_costs(), two_shelves, has_outages: true, () => {
    add_book_and_kill()
    Outages.outage = Outage {
      reason: each(:other, :denied),
      delay: 1,
      fails_syncs: each(true, false),
    }

    result = run_command(each("lib list", "lib keep"), input: "list\n")
    expect (result.exit_code, result.stdout) == (1, "")
  })
}

test "a nearly full disk takes no more books, so that some can still be removed" with scenarios {
  with_library(plain_costs, () => {
    main_host().edit_disk(disk => disk.free_bytes = 100_000)
    expect_refusal(
      "add new.epub a",
      `the book wasn't copied: "lib/.shelves/incoming": the disk is full`,
    )
    expect_refusal("move guide.txt a", "the disk is too full to move a book, so remove one first")
    expect run_command(keep, input: "remove guide.txt\n") == CommandResult { stdout: "ok\n" }
  })
}

test "a keeper with no marks has nothing to save on a full disk" with scenarios {
  with_library(example_costs(), two_shelves, () => {
    set_free_bytes(0)
    expect run_command(keep, input: "remove B/b.epub\nsave\n")
      == CommandResult { exit_code: 3, stdout: "{no_room_for("marks")}ok\n" }
  })
}

test "on a full disk, a book can be removed from a folder that's marked" with scenarios {
  with_library(example_costs(), two_shelves, () => {
    add_book_and_kill()
    set_free_bytes(0)
    process = start_command(keep)
    expect ask(process, "remove A/n.epub") == "ok\n"
    expect process.stderr() == unsaved_warning("full")

    // From here on, another recheck would fail.
    books = shelves("scan")
    main_host().edit_disk(disk => disk.denied = ["lib/A/a.epub"])
    expect ask(process, "remove B/b.epub") == no_room_for("marks")
    expect ask(process, "save") == no_room_for("catalog")
    expect ask(process, "list") == "{books}ok\n" and books.count(".epub") == 3

    // A refusal leaves the keeper as it was.
    expect ask(process, "add n A/m").ends_with("the disk is full\n")
    expect ask(process, "move A/a.epub.bak A/b").contains("the disk is too full")
    expect ask(process, "remove A/a.epub.bak") == "ok\n"
    expect finish(process) == 1
    expect process.stderr()
      == unsaved_warning("full") + "shelves: \"lib/.shelves/catalog\": the disk is full\n"
    expect shelves("marks") == "shelf A/\n"
  })
}

test "on a full disk, a removal needs a mark on its own book" with scenarios {
  with_library(round_costs, docs, has_outages: true, () => {
    start_keeper(docs_changes).signal(:kill)
    set_free_bytes(0)

    // So that what the removals free is no use either.
    Outages.too_large = ["catalog", "marks"]
    expect run_command(keep, input: "remove docs/n\nremove Read/b\nremove docs/c\n").stdout
      == "ok\nok\n{no_room_for("marks")}"
    expect shelves("marks") == docs_marks
    expect run_command("lib list").stdout == shelves("scan")
  })
}

test "with room for a mark but not a save, a book can be removed from any folder" with scenarios {
  with_library(example_costs(), two_shelves, () => {
    add_book_and_kill()

    // At 100%, the keeper would rather save than keep the mark on A.
    costs = Costs { ..costs_on_disk(), save_catalog: 0, power_loss_percent: each(5, 100) }
    change_costs(costs)
    set_free_bytes(150)
    _ = start_keeper(["remove B/b.epub"])
    power_loss()
    expect shelves("marks") == "tree ./\n"
    expect_marks_suffice(costs)

    books = shelves("scan")
    expect books.count(".epub") == 3 and books.ends_with("\nB/\n")
    expect run_command("lib list")
      == CommandResult { stdout: books, stderr: unsaved_warning("full") }
  })
}

test "a keeper goes on as usual once there's room, and reports only what it wrote" with scenarios {
  with_library(example_costs(), two_shelves, () => {
    add_book_and_kill()
    set_free_bytes(0)
    process = start_command(keep)
    expect ask(process, "remove B/b.epub") == no_room_for("marks")
    expect ask(process, "save") == no_room_for("catalog")
    set_free_bytes(10 * 1024 * 1024)
    expect ask(process, "remove B/b.epub") == "ok\n" and ask(process, "save") == "ok\n"
    expect finish(process) == 3
    expect shelves("marks") == "" and shelves("recover") == "nothing to recheck\n"

    file = main_host().run_function(() => store.read_marks(io.Folder.open_to_read("lib")))
    ledger = file?.ledger else panic("the marks were just read")
    expect (ledger.marks.count, ledger.saves.count, ledger.recoveries.count) == (3, 1, 1)
    expect ledger.eager_saves.count == 2
  })
}

test "if the files were lost or the marks are over the limit, a change needs a save"
    with scenarios {
  with_library(example_costs(), two_shelves, has_outages: true, () => {
    add_book_and_kill()
    each(Mishap.lost_catalog, :lost_marks, :lowered_limit).happen()
    Outages.too_large = ["catalog"]
    process = start_command(keep)
    request = each("remove B/b.epub", "move B/b.epub B/c", "add n B/n", "save")
    for refused in ["remove A/n.epub", request] {
      expect ask(process, refused) == no_room_for("catalog")
    }

    Outages.too_large = []
    expect ask(process, request) == "ok\n"
    power_loss()
    expect_marks_suffice(costs_on_disk())
    expect_exact_recovery()
  })
}

test "a keeper goes on when its disk is read-only" with scenarios {
  with_library(example_costs(), two_shelves, has_outages: true, () => {
    add_book_and_kill()
    write_file("lib/.shelves/incoming", "half a book")
    books = shelves("scan")
    Outages.outage = Outage { reason: :read_only }
    process = start_command(keep)
    for request in ["remove B/b.epub", "move B/b.epub A/b", "add n A/m", "save"] {
      reply = ask(process, request)
      expect reply.starts_with("refused: ") and reply.ends_with("the disk is read-only\n")
    }

    expect ask(process, "remove A/n.epub") == "failed: \"lib/A/n.epub\": the disk is read-only\n"
    expect ask(process, "list") == "{books}ok\n"
    expect process.stderr() == unsaved_warning("read-only")
    Outages.outage = none
    expect ask(process, "add n A/m") == "ok\n" and finish(process) == 3
    expect shelves("recover") == "nothing to recheck\n"
  })
}

test "at whichever write the disk fills, the next removal is under a durable mark" with scenarios {
  set_time_limit(300s)
  with_library(tight_costs, has_outages: true, () => {
    if each(false, true) { crowd_folders() }
    at = each(0..Errand.all.size)
    errand = Errand.all[at]
    var process = start_keeper(Errand.all[..at].map(earlier => earlier.request))
    delay = each(0..=most_writes)
    Outages.outage = Outage { reason: :full, delay, fails_syncs: true }
    reply = ask(process, errand.request)
    errand.expect_outcome(reply.trim())
    if Outages.failed_writes == 0 {
      expect reply == "ok\n"
      return
    }

    // Only the change itself may fail, and not a write of the keeper's own.
    expect delay < most_writes
    if reply.starts_with("failed: ") {
      expect not reply.contains(".shelves/marks") and not reply.contains(".shelves/catalog")
    } else {
      expect reply.starts_with("refused: ") and reply.ends_with("the disk is full\n")
    }

    // Files still can't be saved, but removals and syncs work again.
    Outages.outage = none
    Outages.too_large = ["catalog", "marks"]
    if each(true, false) {
      process.signal(:kill)
      process = start_command(keep)
    }

    book = Place.parse(each("Fiction/Austen/persuasion.epub", "Poetry/odes.epub"))
    (_, marks, actual) = state_of_disk()
    can_go = is_book_under(marks, book.folder, book.name) and actual.book_at(book) is not none
    expect ask(process, "remove {book.path()}").starts_with(if can_go { "ok" } else { "refused: " })
    expect_marks_suffice(costs_on_disk())
    power_loss()
    expect_marks_suffice(costs_on_disk())
    Outages.too_large = []
    expect_exact_recovery()
  })
}
