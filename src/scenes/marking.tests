// Which marks a keeper writes, when it saves, and what it reports of that.
import server/scenarios { CommandResult, power_loss, run_command, write_file }
import /src/energy { Costs }
import /src/main { docs, round_costs, shelves, with_library }
import /src/samples { plain_costs }
import ./helpers/commands { ask, book_line, expect_refusal, keep, start_keeper }
import ./helpers/disk { change_costs }
import ./helpers/errands { Errand, crowd_folders, docs_changes, tight_costs }
import ./helpers/rules { expect_marks_suffice }

test "the errands go through a shelf mark, a tree and a save" with scenarios {
  with_library(tight_costs, () => {
    (count, marks) = each(
      (1, "shelf Fiction/Austen/\n"),
      (2, "tree Fiction/\n"),
      (3, "tree Fiction/\n"),
      (4, "tree Old/\nshelf Poetry/\n"),
    )

    _ = start_keeper(Errand.all[..count].map(errand => errand.request))
    expect shelves("marks") == marks
  })
}

test "in crowded folders, the errands go through book marks and a save" with scenarios {
  with_library(tight_costs, () => {
    crowd_folders()
    books = "book Fiction/Austen/emma.epub\nbook Fiction/Verne/m\nbook Fiction/Verne/moon.epub\n"
    (count, marks): (Size, Text) = each(
      (2, books),
      (3, "shelf Fiction/Wells/\n{books}"),
      (4, "tree Old/\nbook Poetry/odes.epub\n"),
    )

    _ = start_keeper(Errand.all[..count].map(errand => errand.request))
    expect shelves("marks") == marks
  })
}

test "book marks become a shelf mark at a tie, and not before" with scenarios {
  (write_marks, second): (energy.Price, Str) =
    each((110, "shelf docs/\n"), (109, "book docs/a\nbook docs/b\n"))
  costs = Costs {
    ..round_costs,
    write_marks,
    save_entry: 0,
    recheck_limit: 10_000,
    power_loss_percent: 40,
  }

  with_library(costs, docs, () => {
    process = start_keeper(["remove docs/a"])
    expect shelves("marks") == "book docs/a\n"
    expect ask(process, "remove docs/b") == "ok\n" and shelves("marks") == second
    expect ask(process, "remove docs/c") == "ok\n" and shelves("marks") == "shelf docs/\n"
  })
}

test "a book's size counts toward the limit, to the byte" with scenarios {
  // This is enough for one folder that holds 300 KiB, which takes several reads.
  costs = Costs { ..plain_costs, scan_kib: 1, recheck_limit: 311 }
  with_library(costs, () => {
    atlas = "map".repeat(100 * 1024)
    write_file("inbox/atlas", atlas)
    write_file("inbox/larger", atlas + "s")
    expect_refusal(
      "add larger Maps/atlas",
      "this change needs a recheck_limit of at least 312, and it's set to 311",
    )

    _ = start_keeper(["remove guide.txt", "add atlas Maps/atlas"])
    expect shelves("marks") == "shelf Maps/\n"
    expect_marks_suffice(costs)
    power_loss()
    expect shelves("list").contains(book_line("Maps/atlas", atlas))
  })
}

// Returns the listing of a library that has docs/b in Read, these of its books, and these new ones.
fn docs_listing(kept: Str, added: Str) -> Text {
  var text = "./\nRead/\n{book_line("Read/b", "book b\n")}docs/\n"
  for name in kept.chars { text.add(book_line("docs/{name}", "book {name}\n")) }
  for name in added.chars { text.add(book_line("docs/{name}", "new\n")) }
  text
}

test "a folder that's too large for the limit is kept by book marks" with scenarios {
  with_library(round_costs, docs, () => {
    requests =
      "{docs_changes.join("\n")}\nremove docs/n\nadd n docs/o\nadd n docs/p\nadd n docs/q\n"
    expect run_command(keep, input: "{requests}list\n")
      == CommandResult { stdout: "{"ok\n".repeat(7)}{docs_listing("cdef", "opq")}ok\n" }
    expect shelves("report") == """
      estimated energy                       times    joules  share
      marks                                      7  0.000700  24.1%
      saves                                      2  0.002210  75.9%
      recovery                                   0  0.000000   0.0%
      total                                         0.002910

      for comparison
      a full scan and save at each recovery      0  0.000000
      a save after each change                   7  0.007590

      """

    change_costs(Costs { ..round_costs, recheck_limit: 115 })
    write_file("inbox/big", "x".repeat(1024) + "\n")
    too_large = "move docs/c docs/z\nmove docs/c New/c\nadd big docs/big\n"
    refusals = [225, 230, 125].map(needed => {
      "refused: this change needs a recheck_limit of at least {needed}, and it's set to 115\n"
    })

    expect run_command(keep, input: "{too_large}remove docs/c\nadd n docs/n\nremove docs/d\nlist\n")
      == CommandResult {
        exit_code: 3,
        stdout: "{refusals.join("")}ok\nok\nok\n{docs_listing("ef", "nopq")}ok\n",
      }
  })
}

test "the report adds up marks, saves and recovery across restarts" with scenarios {
  with_library(Costs { ..plain_costs, write_marks: 2, save_entry: 1 }, () => {
    // Each of these needs a mark, and the keeper's end saves 8 folders and books.
    requests = "remove Fiction/Austen/emma.epub\nremove Fiction/Austen/persuasion.epub\n"
    expect run_command(keep, input: requests).exit_code == 0

    // This one is cut off, so it's rechecked by itself, and 9 entries are saved.
    _ = start_keeper(["add new.epub Poetry/new.epub"])
    power_loss()
    expect shelves("recover") == "rechecked 1 book in 1 folder\n"
    _ = shelves("rescan")

    expect shelves("report") == """
      estimated energy                       times    joules  share
      marks                                      5  0.000010   4.2%
      saves                                      2  0.000217  91.2%
      recovery                                   1  0.000011   4.6%
      total                                         0.000238

      for comparison
      a full scan and save at each recovery      1  0.000154
      a save after each change                   3  0.000327

      """
  })
}
