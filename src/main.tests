// These tests run the real main on a simulated machine, whose library is the folder lib.
import codec
import file_details
import sha256
import server/scenarios { CommandResult, main_host, run_command, write_file }

const starting_files: [(Str, [u8])] = [
  ("lib/guide.txt", "guide"),
  ("lib/Fiction/Austen/emma.epub", "emma"),
  ("lib/Fiction/Austen/persuasion.epub", "persuasion"),
  ("lib/Fiction/Verne/moon.epub", "moon"),
  ("lib/Poetry/odes.epub", "odes"),
]

fn with_files(scene: fn()) {
  scenarios.run(main, autostart: false, files: starting_files, scene)
}

// Runs a command that has to succeed, and returns what it printed.
fn shelves(arguments: Str) -> Text {
  result = run_command("lib {arguments}")
  expect (result.exit_code, result.stderr) == (0, "")
  result.stdout
}

fn book_line(label: Str, contents: Str) -> Text {
  "{label}\t{contents.size}\t{codec.hex(sha256.sha256(contents))}\n"
}

test "a scan lists every folder and book in order" with scenarios {
  with_files(() => {
    expect shelves("scan")
      == [
        "./\n",
        book_line("guide.txt", "guide"),
        "Fiction/\nFiction/Austen/\n",
        book_line("Fiction/Austen/emma.epub", "emma"),
        book_line("Fiction/Austen/persuasion.epub", "persuasion"),
        "Fiction/Verne/\n",
        book_line("Fiction/Verne/moon.epub", "moon"),
        "Poetry/\n",
        book_line("Poetry/odes.epub", "odes"),
      ].join("")
  })
}

test "hidden names and links aren't part of the library" with scenarios {
  with_files(() => {
    before = shelves("scan")
    write_file("lib/.covers/emma.png", "cover")
    write_file("lib/Poetry/.position", "12")
    main_host().run_function(() => file_details.make_symlink("Poetry", "lib/Verse"))
    expect shelves("scan") == before
  })
}

test "a missing library is an error" with scenarios {
  with_files(() => {
    expect run_command("nowhere scan")
      == CommandResult { exit_code: 1, stderr: "shelves: \"nowhere\": no such file or folder\n" }
  })
}
