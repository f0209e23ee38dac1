// What a restart reads and saves, given the marks that it finds.
import codec
import file_details
import io
import server/scenarios {
  CommandResult, main_host, power_loss, read_file_bytes, remove_file, run_command, write_file,
}
import /src/main { docs, round_costs, shelves, with_library }
import /src/marks { Marks }
import /src/samples { book_marks, folder_at, plain_costs }
import ./helpers/commands { book_line, start_keeper }
import ./helpers/disk { Damage, damage, leave_marks }
import ./helpers/errands { docs_changes, docs_marks }
import ./helpers/rules { expect_exact_recovery }

test "changes leave marks and an old catalog, which a restart brings up to date" with scenarios {
  with_library(plain_costs, () => {
    saved = read_file_bytes("lib/.shelves/catalog")
    _ = start_keeper(["remove Poetry/odes.epub", "move guide.txt 'Help/My Reader/guide.txt'"])
    expect shelves("marks") == "tree Help/\nshelf ./\nshelf Poetry/\n"
    expect read_file_bytes("lib/.shelves/catalog") == saved
    expect run_command("lib list").stderr == "shelves: another keeper is using this library\n"

    power_loss()
    expect shelves("recover") == "rechecked 1 book in 4 folders\n"
    expect shelves("list") == shelves("scan")
    expect shelves("list").contains(book_line("'Help/My Reader/guide.txt'", "guide"))
  })
}

test "a restart rechecks the marked folders and clears their marks" with scenarios {
  with_library(plain_costs, () => {
    leave_marks(Marks {}.with_tree(["Fiction"]).with_shelves([["Drama"], ["Never", "Made"]]))
    expect shelves("marks") == "tree Fiction/\nshelf Drama/\nshelf Never/Made/\n"
    remove_file("lib/Fiction/Verne/moon.epub")
    write_file("lib/Fiction/Austen/emma.epub", "EMMA")
    write_file("lib/Fiction/Wells/machine.epub", "machine")
    write_file("lib/Drama/hamlet.epub", "hamlet")

    expect shelves("recover") == "rechecked 4 books in 5 folders\n"
    expect shelves("marks") == ""
    expect shelves("list") == shelves("scan")
    expect shelves("recover") == "nothing to recheck\n"
  })
}

test "a restart doesn't look at any other folder" with scenarios {
  with_library(plain_costs, () => {
    before = shelves("list")
    narrow = Marks {}.with_shelves([["Fiction"], ["Fiction", "Verne"]])
    leave_marks(each(narrow, narrow.with_tree(["Fiction", "Verne"])))
    main_host().edit_disk(disk => {
      disk.denied = ["lib/guide.txt", "lib/Poetry", "lib/Fiction/Austen/emma.epub"]
    })

    expect run_command("lib scan").exit_code == 1
    expect shelves("recover") == "rechecked 1 book in 2 folders\n"
    expect shelves("list") == before
  })
}

test "a restart rechecks the marked books, and takes the others from the catalog" with scenarios {
  with_library(round_costs, docs, () => {
    leave_marks(book_marks(["docs/a", "docs/b", "docs/c", "docs/n"]))
    remove_file("lib/docs/a")
    write_file("lib/docs/b", "BOOK B\n")
    write_file("lib/docs/n", "new\n")
    remove_file("lib/docs/c")
    main_host().run_function(() => file_details.make_symlink("d", "lib/docs/c"))
    expected = shelves("scan")

    // These are another program's doing.
    remove_file("lib/docs/d")
    write_file("lib/docs/z", "unmarked")
    main_host().edit_disk(disk => disk.denied = ["lib/docs/e", "lib/docs/z"])

    expect shelves("recover") == "rechecked 2 books in 1 folder\n"
    expect shelves("marks") == "" and shelves("list") == expected
  })
}

test "after a kill, a restart opens only the books that were changed" with scenarios {
  with_library(round_costs, docs, () => {
    start_keeper(docs_changes).signal(:kill)
    expect shelves("marks") == docs_marks
    books = shelves("scan")
    main_host()
      .edit_disk(disk => disk.denied = ["lib/docs/c", "lib/docs/d", "lib/docs/e", "lib/docs/f"])
    expect shelves("recover") == "rechecked 2 books in 2 folders\n"
    expect shelves("report").contains("recovery                                   1  0.000230")
    expect shelves("list") == books
  })
}

test "a hidden file that can't be looked at doesn't stop a recovery" with scenarios {
  with_library(plain_costs, () => {
    write_file("lib/Poetry/.position", "12")
    leave_marks(Marks {}.with_shelves([["Poetry"]]))
    main_host().edit_disk(disk => disk.denied = ["lib/Poetry/.position"])
    expect shelves("recover") == "rechecked 1 book in 1 folder\n"
  })
}

test "a restart doesn't follow a link that has taken a marked folder's place" with scenarios {
  with_library(plain_costs, () => {
    folder = folder_at(each("Novels", "Novels/Austen"))
    leave_marks(each(Marks {}.with_shelves([folder]), Marks {}.with_tree(folder)))
    main_host().run_function(() => file_details.make_symlink("Fiction", "lib/Novels"))
    expect shelves("recover") == "rechecked 0 books in 0 folders\n"
    expect shelves("list") == shelves("scan")
  })
}

test "a restart goes on if another program has removed a folder with book marks" with scenarios {
  with_library(round_costs, docs, () => {
    leave_marks(book_marks(["docs/a"]))
    remove_file("lib/docs/a")
    expected = shelves("scan")
    main_host().run_function(() => io.remove_tree("lib/docs"))
    expect shelves("recover") == "rechecked 0 books in 0 folders\n" and shelves("list") == expected
  })
}

test "a restart saves nothing under a book mark that a power cut can take away" with scenarios {
  with_library(round_costs, docs, () => {
    // As if a keeper was killed just before its sync.
    leave_marks(book_marks(["docs/a"]))
    main_host().run_function(() => io.remove("lib/docs/a", durable: false))
    expect_exact_recovery()
  })
}

test "a damaged catalog or file of marks leads to a full scan" with scenarios {
  with_library(plain_costs, () => {
    write_file("lib/Poetry/sonnets.epub", "sonnets")
    damage(each("lib/.shelves/catalog", "lib/.shelves/marks"), each(Damage.all))
    result = run_command("lib list")
    expect result.stdout == shelves("scan") and result.stderr.contains("missing or damaged")
    expect shelves("list") == result.stdout
  })
}

test "a catalog or marks that can't be opened are an error, and cause no full scan" with scenarios {
  with_library(plain_costs, () => {
    file = each("lib/.shelves/catalog", "lib/.shelves/marks")
    main_host().edit_disk(disk => disk.denied = [file])
    expect run_command("lib recover")
      == CommandResult { exit_code: 1, stderr: "shelves: \"{file}\": access is denied\n" }
  })
}

test "marks from before there were book marks still open, with their report" with scenarios {
  with_library(round_costs, docs, () => {
    // The program wrote these files as it was then.
    (file, marks, total, recovery) = each(
      (
        "825fe1f0f282f2b871f96060859605d2471fa99ccc5fe182a7e245e4000082a7e245e4192e040182a7e245e4"
          + "1938040182a7e245e4000082a7e245e418c80214642ebd",
        "",
        "0.001270",
        "nothing to recheck\n",
      ),
      (
        "825fe1f0f282f2b871f9606160859605d2471fa99ccc5fe182a7e245e4000082a7e245e4192e040182a7e245"
          + "e4198a0c0382a7e245e4000082a7e245e419900104d21eb0ae",
        "tree ./\n",
        "0.001470",
        "rechecked 6 books in 2 folders\n",
      ),
    )

    write_file("lib/.shelves/marks", codec.from_hex(file) else panic("it's hex"))
    expect shelves("marks") == marks and shelves("report").contains(" {total}\n")
    expect shelves("recover") == recovery
  })
}
