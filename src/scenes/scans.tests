// Setting a library up, and what a scan of all of it finds.
import file_details
import io
import json
import server/scenarios { CommandResult, main_host, power_loss, run_command, write_file }
import /src/main { Files, docs, example_costs_file, shelves, two_shelves, with_files, with_library }
import /src/marks { Marks }
import /src/samples { plain_costs }
import ./helpers/commands { book_line }
import ./helpers/disk { damage, leave_marks }

test "a scan lists every folder and book in order" with scenarios {
  with_files(() => {
    expect shelves("scan")
      == [
        "./\n",
        book_line("guide.txt", "guide"),
        "Fiction/\nFiction/Austen/\n",
        book_line("Fiction/Austen/emma.epub", "emma"),
        book_line("Fiction/Austen/persuasion.epub", "persuasion"),
        "Fiction/Verne/\n",
        book_line("Fiction/Verne/moon.epub", "moon"),
        "Poetry/\n",
        book_line("Poetry/odes.epub", "odes"),
      ].join("")
  })
}

test "hidden names and links aren't part of the library" with scenarios {
  with_files(() => {
    before = shelves("scan")
    write_file("lib/.covers/emma.png", "cover")
    write_file("lib/Poetry/.position", "12")
    main_host().run_function(() => file_details.make_symlink("Poetry", "lib/Verse"))
    expect shelves("scan") == before
  })
}

test "no command depends on anything that's hidden" with scenarios {
  with_library(plain_costs, () => {
    listing = shelves("list")
    hidden = ["lib/.Trash/old.epub", "lib/Fiction/Austen/.position"]
    for path in hidden { write_file(path, "12") }
    leave_marks(Marks.whole_library())
    unreachable = each("lib/.Trash", hidden[0], hidden[1])
    main_host().edit_disk(disk => disk.denied = [unreachable])

    _ = shelves(
      each("init --costs costs.json", "keep", "recover", "rescan", "rescan Fiction/Austen", "scan")
    )
    expect shelves("list") == listing
  })
}

test "a missing library is an error" with scenarios {
  with_files(() => {
    expect run_command("nowhere scan")
      == CommandResult { exit_code: 1, stderr: "shelves: \"nowhere\": no such file or folder\n" }
  })
}

test "init says how much it has scanned" with scenarios {
  (files, summary): (Files, Str) =
    each((two_shelves, "3 books in 3 folders"), (docs, "6 books in 2 folders"))
  with_files(files, () => {
    write_file("costs.json", example_costs_file)
    expect shelves("init --costs costs.json") == "scanned {summary}\n"
  })
}

test "a library has to be set up, with every cost in range" with scenarios {
  with_files(() => {
    good = json.encode(plain_costs)
    write_file(
      "costs.json",
      each(
        good.replace(`"scan_book":10`, `"scan_book":-1`),
        good.replace(`"scan_book":10,`, ""),
        good.replace(`"scan_book":10`, `"scan_book":10,"scan_bok":1`),
      ),
    )

    result = run_command("lib init --costs costs.json")
    expect result.exit_code == 1 and result.stderr.contains("scan_bo")
    expect run_command("lib list") == CommandResult {
      exit_code: 1,
      stderr: "shelves: this library isn't set up yet, so run init first\n",
    }
  })
}

test "a full scan saves nothing in the catalog that a power cut can take away" with scenarios {
  with_library(plain_costs, () => {
    command = each("init --costs costs.json", "rescan", "recover")
    if command == "recover" { damage("lib/.shelves/catalog", :missing) }

    // As after a copy over USB, none of this has reached the disk yet.
    main_host().run_function(() => {
      io.make_folders("lib/Drama/Greek", durable: false)
      io.save("lib/Drama/Greek/medea.epub", "medea", durable: false)
      io.open_to_write("lib/Poetry/odes.epub").write_at(0, "ODES")
      io.remove("lib/Fiction/Verne/moon.epub", durable: false)
    })

    scanned = shelves("scan")
    expect run_command("lib {command}").stdout == "scanned 5 books in 7 folders\n"
    power_loss()
    expect shelves("list") == scanned and shelves("scan") == scanned
  })
}

// Beyond 32 paths, std syncs the whole disk in their place, if it's of a kind that allows that.
test "a full scan syncs a large library too, on ext4 and on FAT" with scenarios {
  with_library(plain_costs, () => {
    file_system = each(0xef53, 0x4d44)
    main_host().edit_disk(disk => disk.file_system = file_system)
    main_host().run_function(() => {
      for number in 0..40 { io.save("lib/Poetry/{number}", "verse", durable: false) }
    })

    scanned = shelves("scan")
    expect shelves("rescan") == "scanned 45 books in 5 folders\n"
    power_loss()
    expect shelves("list") == scanned and shelves("scan") == scanned
  })
}
