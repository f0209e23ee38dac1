// Taking in what another program has changed. rescan_model.tests tries far more cases.
import file_details
import io
import json
import unix
import server/scenarios {
  CommandResult, main_host, power_loss, read_file_bytes, remove_file, run_command, write_file,
}
import /src/energy { Costs }
import /src/main { round_costs, shelves, with_files, with_library }
import /src/marks { Marks }
import /src/samples { book_marks, folder_at, plain_costs }
import ./helpers/commands { book_line, loss_warning, no_folder, start_keeper }
import ./helpers/disk { Damage, damage, leave_marks, remove_folder, write_books }
import ./helpers/errands { Errand, crowd_folders, tight_costs }
import ./helpers/rules { expect_exact_recovery }

test "the catalog is saved, and only a rescan takes in what others have changed" with scenarios {
  with_library(plain_costs, () => {
    before = shelves("scan")
    write_file("lib/Poetry/sonnets.epub", "sonnets")
    expect shelves("list") == before
    expect shelves("rescan") == "scanned 6 books in 5 folders\n"
    expect shelves("list") == shelves("scan")
  })
}

test "a rescan of a folder takes in just what has changed there" with scenarios {
  with_files([], () => {
    write_books([
      ("Fiction/a", "book a\n"),
      ("Fiction/Austen/emma", "first\n"),
      ("Fictional/z", "book z\n"),
      ("Poetry/p", "book p\n"),
    ])

    write_file("costs.json", json.encode(Costs { ..round_costs, recheck_limit: 200 }))
    expect shelves("init --costs costs.json") == "scanned 4 books in 5 folders\n"

    write_books([
      ("Fiction/b", "book b\n"),
      ("Fiction/Austen/emma", "fixed\n"),
      ("Fiction/Eliot/m", "book m\n"),
      ("Fiction/.hidden", "x\n"),
      ("Fictional/y", "book y\n"),
      ("Poetry/p", "book p, revised\n"),
      ("top", "top\n"),
    ])

    expect shelves("rescan Fiction/") == "scanned 4 books in 3 folders\n"
    write_books([("New/n", "book n\n"), ("New/Sub/s", "book s\n"), ("Other/o", "book o\n")])
    expect shelves("rescan New/Sub") == "scanned 2 books in 2 folders\n"
    expect run_command("lib rescan Poetry/p") == no_folder("Poetry/p/")
    expect shelves("list")
      == [
        "./\nFiction/\n",
        book_line("Fiction/a", "book a\n"),
        book_line("Fiction/b", "book b\n"),
        "Fiction/Austen/\n",
        book_line("Fiction/Austen/emma", "fixed\n"),
        "Fiction/Eliot/\n",
        book_line("Fiction/Eliot/m", "book m\n"),
        "Fictional/\n",
        book_line("Fictional/z", "book z\n"),
        "New/\n",
        book_line("New/n", "book n\n"),
        "New/Sub/\n",
        book_line("New/Sub/s", "book s\n"),
        "Poetry/\n",
        book_line("Poetry/p", "book p\n"),
      ].join("")

    expect shelves("report") == """
      estimated energy                       times    joules  share
      marks                                      0  0.000000      -
      saves                                      0  0.000000      -
      recovery                                   0  0.000000      -
      total                                         0.000000

      for comparison
      a full scan and save at each recovery      0  0.000000
      a save after each change                   0  0.000000

      """

    expect shelves(each("rescan ./", "rescan .", "rescan")) == "scanned 11 books in 9 folders\n"

    remove_folder("Fiction")
    expect shelves("rescan Fiction/Austen") == "scanned 0 books in 0 folders\n"
    books = shelves("list")
    expect books == shelves("scan")
      and books.contains("Fictional/")
      and not books.contains("Fiction/")
    expect run_command("lib rescan Fiction/Austen") == no_folder("Fiction/Austen/")
  })
}

test "a new folder takes the place of a book that had its name" with scenarios {
  with_library(plain_costs, () => {
    remove_file("lib/Poetry/odes.epub")
    write_file("lib/Poetry/odes.epub/Keats/urn", "urn")
    folder = each("Poetry/odes.epub", "Poetry/odes.epub/Keats")
    expect shelves("rescan {folder}") == "scanned 1 book in 2 folders\n"
    expect shelves("list") == shelves("scan")
  })
}

test "a folder is gone if a book or a link has taken its name" with scenarios {
  with_library(plain_costs, () => {
    remove_folder("Fiction")
    expected = shelves("scan")
    if each(true, false) {
      write_file("lib/Fiction", "a book")
    } else {
      main_host().run_function(() => file_details.make_symlink("Poetry", "lib/Fiction"))
    }

    expect shelves("rescan {each("Fiction", "Fiction/Verne")}") == "scanned 0 books in 0 folders\n"
    expect shelves("list") == expected
  })
}

test "a deleted folder can be rescanned after a recheck has dropped just its own entry"
    with scenarios {
  with_library(plain_costs, () => {
    start_keeper(["add new.epub Fiction/n"]).signal(:kill)
    expect shelves("marks") == "shelf Fiction/\n"
    remove_folder("Fiction")
    _ = shelves(each("rescan Poetry", "list", "recover"))
    expect shelves("list").contains("Fiction/Austen/emma.epub")

    expect shelves("rescan {each("Fiction", "Fiction/Austen")}") == "scanned 0 books in 0 folders\n"
    expect shelves("list") == shelves("scan") and not shelves("list").contains("Fiction")
    expect run_command("lib rescan Fiction") == no_folder("Fiction/")
  })
}

fn lines_below(folder: Str, listing: Str) -> List<Text> {
  listing.lines().filter(line => line.starts_with("{folder}/")).map(line => Text(line))
}

test "whatever was marked and then deleted, all that's listed can be rescanned" with scenarios {
  set_time_limit(300s)
  with_library(plain_costs, () => {
    write_file("lib/Fiction/Austen/Early/susan.epub", "susan")
    _ = shelves("rescan")
    folders = ["Fiction", "Fiction/Austen", "Fiction/Austen/Early"]
    marked = folder_at(each(folders))
    leave_marks(
      each(
        Marks {}.with_shelves([marked]),
        Marks {}.with_shelves([["Fiction"], marked]),
        Marks {}.with_tree(marked),
        book_marks(["{marked.join("/")}/new"]),
      )
    )

    remove_folder(each(folders))
    named = each(folders)
    if not shelves("list").contains("\n{named}/") { return }
    _ = shelves("rescan {named}")
    expect lines_below(named, shelves("list")) == lines_below(named, shelves("scan"))
  })
}

test "a rescan of what isn't a folder of the library changes nothing" with scenarios {
  with_library(plain_costs, () => {
    start_keeper(["remove Poetry/odes.epub"]).signal(:kill)
    write_file("lib/New/a", "a")
    remove_folder("Fiction/Verne")
    main_host().run_function(() => file_details.make_symlink("Fiction", "lib/Novels"))
    main_host().edit_disk(disk => disk.ignores_case = true)
    path = each(
      "Drama/",
      "guide.txt/",
      "New/Sub/",
      "Fiction/Verne/Sub/",
      "Novels/",
      "Novels/Austen/",
      "fiction/",
      "fiction/Austen/",
      ".shelves/",
      "../inbox",
      "/",
      `"Le Guin/"`,  // The error quotes what isn't one short word.
      "\"{"x".repeat(300)}/\"",
    )

    files = ["lib/.shelves/catalog", "lib/.shelves/marks"]
    before = files.map(file => read_file_bytes(file))
    expect run_command("lib rescan {path}") == no_folder(path)
    expect files.map(file => read_file_bytes(file)) == before
  })
}

test "a rescan of a folder rechecks the other marks, and doesn't count them" with scenarios {
  with_library(tight_costs, () => {
    is_crowded = each(false, true)
    if is_crowded { crowd_folders() }
    start_keeper(Errand.all[..each(1..=4)].map(errand => errand.request)).signal(:kill)
    report = shelves("report")
    write_file("lib/Fiction/Verne/sea.epub", "sea")
    expect shelves("rescan Fiction/Verne")
      == "scanned {if is_crowded { 3 } else { 2 }} books in 1 folder\n"
    expect shelves("marks") == "" and shelves("report") == report
    expect_exact_recovery()
  })
}

test "a folder that a keeper made is new to a rescan until it's saved" with scenarios {
  with_library(plain_costs, () => {
    (signal, folders): (unix.SignalKind, Str) = each((:kill, "2 folders"), (:term, "1 folder"))
    start_keeper(["add new.epub Drama/Greek/a"]).signal(signal)
    scenarios.wait(1m)
    expect shelves("rescan Drama/Greek") == "scanned 1 book in {folders}\n"
    expect_exact_recovery()
  })
}

test "a rescan starts from a new folder that a killed keeper had only marked" with scenarios {
  with_library(plain_costs, () => {
    leave_marks(Marks {}.with_shelves([["New"]]))
    write_books([("New/X/x", "x"), ("New/Y/y", "y")])
    expect shelves("rescan New/X") == "scanned 2 books in 3 folders\n"
    expect shelves("list") == shelves("scan")
  })
}

test "a folder under a tree mark is new to a rescan, whoever made it" with scenarios {
  with_library(plain_costs, () => {
    if each(true, false) {
      start_keeper(["add new.epub Fiction/New/n", "add new.epub Fiction/New/Sub/s"]).signal(:kill)
    } else {
      write_books([("Fiction/New/n", "n"), ("Fiction/New/Sub/s", "s")])
    }

    leave_marks(Marks.whole_library())
    expect shelves("rescan Fiction/New/Sub") == "scanned 2 books in 2 folders\n"
    expect shelves("list") == shelves("scan")
  })
}

test "a rescan of a folder reads every book if the catalog or the marks were lost" with scenarios {
  with_library(plain_costs, () => {
    start_keeper(["remove guide.txt"]).signal(:kill)
    main_host().run_function(() => io.save("lib/Poetry/sonnets.epub", "sonnets", durable: false))
    damage(each("lib/.shelves/catalog", "lib/.shelves/marks"), each(Damage.all))
    expect run_command("lib rescan Drama") == no_folder("Drama/")

    books = shelves("scan")
    expect run_command("lib rescan Fiction/Austen")
      == CommandResult { stdout: "scanned 2 books in 1 folder\n", stderr: loss_warning }
    power_loss()
    expect shelves("list") == books and shelves("scan") == books
  })
}

test "the saved catalog says what's new to a rescan, even if the marks were lost" with scenarios {
  with_library(plain_costs, () => {
    write_books([("New/X/x", "x"), ("New/Y/y", "y")])
    damage("lib/.shelves/marks", :missing)
    expect run_command("lib rescan New/X")
      == CommandResult { stdout: "scanned 2 books in 3 folders\n", stderr: loss_warning }
  })
}

test "a rescan of a folder saves nothing that a power cut can take away" with scenarios {
  with_library(plain_costs, () => {
    // As if a keeper was killed just before its sync.
    leave_marks(book_marks(["Poetry/odes.epub"]))
    folder = each("Fiction/Austen", "Fiction/Verne", "Fiction/Wells/Early")
    main_host().run_function(() => {
      io.remove("lib/Poetry/odes.epub", durable: false)
      match folder {
        "Fiction/Austen" => io.open_to_write("lib/Fiction/Austen/emma.epub").write_at(0, "EMMA")
        "Fiction/Verne" => io.remove_tree("lib/Fiction/Verne", durable: false)
        else => {
          io.make_folders("lib/Fiction/Wells/Early", durable: false)
          io.save("lib/Fiction/Wells/Early/machine.epub", "machine", durable: false)
        }
      }
    })

    books = shelves("scan")
    _ = shelves("rescan {folder}")
    power_loss()
    expect shelves("list") == books and shelves("scan") == books
  })
}

test "whatever fails in a rescan of a folder, all of it is taken in or none" with scenarios {
  set_time_limit(300s)
  with_library(plain_costs, () => {
    start_keeper(["remove guide.txt"]).signal(:kill)
    before = shelves("scan")
    remove_folder("Fiction/Verne")
    main_host().run_function(() => io.save("lib/Fiction/tales", "tales"))
    after = shelves("scan")

    result = simulate(() => run_command("lib rescan Fiction"))
    power_loss()
    listing = shelves("list")
    expect shelves("scan") == after
    expect listing == after or (listing == before and result.exit_code != 0)
  })
}
