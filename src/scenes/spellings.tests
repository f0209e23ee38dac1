// Names that aren't plain UTF-8, and disks that ignore case.
import io
import server/scenarios { CommandResult, main_host, power_loss, run_command, write_file }
import /src/main { docs, round_costs, shelves, with_library }
import /src/marks { Marks }
import /src/outages { OutagePlan, Outages }
import /src/samples { plain_costs }
import ./helpers/commands { ask, book_line, expect_refusal, keep, no_folder, start_keeper }
import ./helpers/disk { leave_marks }
import ./helpers/rules { expect_exact_recovery }

with Outages = OutagePlan {}

test "a name is recorded as a scan would spell it, even if quotes split a letter" with scenarios {
  with_library(plain_costs, () => {
    request = concat(["add new.epub caf", [0xc3], "''", [0xa9], "\n"])
    expect run_command(keep, input: request) == CommandResult { stdout: "ok\n" }
    expect shelves("list") == shelves("scan")
    expect run_command(keep, input: "remove café\n") == CommandResult { stdout: "ok\n" }
  })
}

test "a name that isn't UTF-8 is listed and asked for by its own bytes" with scenarios {
  with_library(plain_costs, () => {
    expect run_command(keep, input: concat(["add new.epub caf", [0xe9], "\n"])).stdout == "ok\n"
    expect shelves("list").contains(book_line(`$'caf\xe9'`, "a new book"))
    path = each(`$'caf\xe9'`, `'caf'$'\351'`)
    expect run_command(keep, input: "remove {path}\n").stdout == "ok\n"
  })
}

test "a disk that ignores case can't give a folder two names" with scenarios {
  with_library(plain_costs, () => {
    main_host().edit_disk(disk => disk.ignores_case = true)
    expect_refusal("move guide.txt poetry/guide.txt", "the name poetry/ is taken")
  })
}

test "recovery is exact where a marked name has changed its case, or become a folder"
    with scenarios {
  with_library(round_costs, docs, () => {
    main_host().edit_disk(disk => disk.ignores_case = true)
    _ = start_keeper(["remove docs/a", "add n docs/A", "remove docs/b", "add n docs/b/x"])
    power_loss()
    expect shelves("recover") == "rechecked 2 books in 2 folders\n"
    books = shelves("list")
    expect books == shelves("scan")
    expect books.contains("docs/A\t") and books.contains("docs/b/x\t")
    expect not books.contains("docs/a\t") and not books.contains("docs/b\t")
  })
}

test "a mark on a folder that was never made doesn't list it under a second spelling"
    with scenarios {
  with_library(round_costs, docs, has_outages: true, () => {
    main_host().edit_disk(disk => disk.ignores_case = true)

    // A keeper was killed before it made the folder, and the next one can't save at first.
    leave_marks(each(Marks {}.with_shelves([["docs", "Été"]]), Marks {}.with_tree(["docs", "Été"])))
    Outages.too_large = ["catalog"]
    process = start_keeper(["remove docs/a"])
    Outages.too_large = []
    expect ask(process, each("add n docs/été/n", "move docs/b docs/été/b")) == "ok\n"
    power_loss()
    expect_exact_recovery()
  })
}

test "a rescan follows a folder whose name has changed its case" with scenarios {
  with_library(plain_costs, () => {
    ignores_case = each(true, false)
    if each(true, false) { leave_marks(Marks {}.with_tree(["Fiction", "Verne"])) }
    main_host().run_function(() => io.rename("lib/Fiction", "lib/fiction"))
    main_host().edit_disk(disk => disk.ignores_case = ignores_case)

    if each(true, false) {
      expect shelves("rescan {each("Fiction", "Fiction/Austen")}")
        == "scanned 0 books in 0 folders\n"
      expect not shelves("list").contains("iction/")
    }

    was_listed = shelves("marks") != "" or shelves("list").contains("Fiction/")
    expect shelves("rescan fiction/Austen") == "scanned 3 books in 3 folders\n"

    // Where case counts, these are two folders, and only one has been rescanned.
    if was_listed and not ignores_case {
      expect shelves("list").contains("Fiction/Austen/emma.epub")
      _ = shelves("rescan Fiction")
    }

    expect shelves("list") == shelves("scan")
  })
}

test "a rescan replaces an older spelling that's left only in the folders below it" with scenarios {
  with_library(plain_costs, () => {
    leave_marks(Marks {}.with_shelves([["Fiction"]]))
    main_host().run_function(() => io.rename("lib/Fiction", "lib/Novels"))
    _ = shelves("recover")
    main_host().run_function(() => io.rename("lib/Novels", "lib/fiction"))
    main_host().edit_disk(disk => disk.ignores_case = true)
    expect shelves("rescan fiction") == "scanned 3 books in 3 folders\n"
    expect shelves("list") == shelves("scan")
  })
}

test "a folder that's listed only as an old mark spells it can be rescanned" with scenarios {
  with_library(plain_costs, has_outages: true, () => {
    main_host().edit_disk(disk => disk.ignores_case = true)
    leave_marks(Marks {}.with_tree(["Drama"]))
    write_file("lib/drama/Greek/medea.epub", "medea")
    Outages.too_large = ["catalog"]
    expect run_command("lib list").stdout.contains("Drama/Greek/medea.epub")
    Outages.too_large = []
    expect run_command("lib rescan fiction") == no_folder("fiction/")
    expect shelves("rescan {each("Drama", "Drama/Greek")}") == "scanned 0 books in 0 folders\n"
    expect not shelves("list").contains("Drama/")
  })
}

test "a rescan doesn't list its folder again as an old mark spells it" with scenarios {
  with_library(plain_costs, () => {
    main_host().edit_disk(disk => disk.ignores_case = true)

    // A keeper was killed before it made the folder.
    leave_marks(
      each(Marks {}.with_shelves([["Drama"], ["Drama", "Greek"]]), Marks {}.with_tree(["Drama"]))
    )
    write_file("lib/drama/Greek/medea.epub", "medea")
    expect shelves("rescan drama/Greek") == "scanned 1 book in 2 folders\n"
    expect shelves("list") == shelves("scan")
  })
}
