// How a keeper reads its requests, and what it does for an ordinary one.
import server/scenarios { CommandResult, power_loss, read_file_bytes, run_command, start_command }
import /src/main { example_costs, shelves, two_shelves, with_library }
import /src/samples { plain_costs }
import ./helpers/commands { book_line, keep, start_keeper }

test "a book is copied in, and its folders are made" with scenarios {
  with_library(plain_costs, () => {
    _ = start_keeper(["add new.epub Drama/Greek/new.epub"])
    power_loss()
    expect shelves("recover") == "rechecked 1 book in 2 folders\n"
    expect shelves("list") == shelves("scan")
    expect shelves("list").contains(book_line("Drama/Greek/new.epub", "a new book"))
    expect read_file_bytes("inbox/new.epub") == "a new book".bytes
  })
}

test "a keeper saves when it's asked to, and at the end of its input" with scenarios {
  with_library(plain_costs, () => {
    _ = start_keeper(["remove guide.txt", "save"])
    expect shelves("marks") == ""
    power_loss()

    result = run_command(keep, input: "remove Poetry/odes.epub\n\nlist\n")
    expect result == CommandResult { stdout: "ok\n{shelves("scan")}ok\n" }
    expect shelves("recover") == "nothing to recheck\n"
    expect shelves("list") == shelves("scan")
  })
}

const no_line_ending = "refused: the request has no line ending\n"

test "a last request with no line feed is refused, unless it's only blanks" with scenarios {
  with_library(example_costs(), two_shelves, () => {
    expect run_command("lib keep", input: "move B/b.epub Read/b.epub\nremove A/a.epub")
      == CommandResult { exit_code: 3, stdout: "ok\n{no_line_ending}" }
    expect shelves("marks") == ""
    expect run_command("lib keep", input: "move Read/b.epub B/b\r")
      == CommandResult { exit_code: 3, stdout: no_line_ending }

    listing = "./\nA/\n{book_line("A/a.epub", "one\n")}B/\nRead/\n{book_line("Read/b.epub", "b\n")}"
    expect run_command("lib keep", input: "remove A/a.epub.bak\r\nlist\n  ")
      == CommandResult { stdout: "ok\n{listing}ok\n" }
  })
}

// Many beginnings of these lines would make sense as requests too.
const script =
  "\u{feff}remove A/a.epub.bak\r\n \t\nmove B/b.epub 'C/b c'.epub\nadd n A/new\nlist\nsave\n"

test "wherever the input stops, just its whole lines are done" with scenarios {
  set_time_limit(120s)
  sent = script.bytes[..each(0..=script.size)]
  whole = sent[..(sent.find_last('\n') else -1) + 1]
  var expected = CommandResult {}, books = ""
  with_library(example_costs(), two_shelves, () => {
    expected = run_command(keep, input: whole)
    books = shelves("scan")
  })

  with_library(example_costs(), two_shelves, () => {
    // A pause in the middle of a line doesn't end it.
    process = start_command(keep)
    for piece in sent.chunks(5) {
      process.type_bytes(piece)
      scenarios.wait(1s)
    }

    rest = sent[whole.size..]
    if each(true, false) {
      process.signal(:term)
      expect (process.wait_for_exit(1m), process.stdout()) == (143, expected.stdout)
    } else {
      process.close_input()
      is_cut = not (rest.strip_prefix("\u{feff}") else rest).trim().is_empty()
      expect process.wait_for_exit(1m) == if is_cut { 3 } else { 0 }
      expect process.stdout() == expected.stdout + if is_cut { no_line_ending } else { "" }
    }

    expect shelves("scan") == books and shelves("marks") == "" and shelves("list") == books
  })
}
