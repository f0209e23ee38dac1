// Requests that are refused, and that change nothing. Those on a full disk are in full_disk.tests.
import file_details
import io
import system
import server/scenarios {
  CommandResult, main_host, read_file, read_file_bytes, remove_file, run_command, start_command,
  write_file,
}
import /src/energy { Costs }
import /src/main { example_costs, shelves, two_shelves, with_library }
import /src/outages { Outage, OutagePlan, Outages, most_writes }
import /src/quoting
import /src/samples { plain_costs }
import ./helpers/commands { ask, book_line, expect_refusal, keep, start_keeper }
import ./helpers/disk { change_costs, set_free_bytes }

with Outages = OutagePlan {}

test "a refused request changes nothing" with scenarios {
  with_library(Costs { ..plain_costs, recheck_limit: 21 }, () => {
    expect_refusal("remove Poetry", "there's no book at Poetry")
    expect_refusal("move guide.txt Poetry/odes.epub", "the name Poetry/odes.epub is taken")
    expect_refusal("move guide.txt guide.txt", "the name guide.txt is taken")
    expect_refusal("move guide.txt Poetry", "the name Poetry is taken")
    expect_refusal("move guide.txt guide.txt/a", "the name guide.txt/ is taken")
    expect_refusal(
      "remove 'guide.txt",
      "expected add FILE TO, move BOOK TO, remove BOOK, list or save",
    )
    expect_refusal(
      "remove ../costs.json",
      "\"../costs.json\" has to be a path below the library's top, with no name that's empty or hidden",
    )
    expect_refusal(
      "move guide.txt Fiction/Austen/guide.txt",
      "this change needs a recheck_limit of at least 22, and it's set to 21",
    )

    write_file("lib/guide.txt", "a longer guide")
    expect_refusal(
      "remove guide.txt",
      "guide.txt isn't as the catalog has it, so check its spelling or rescan",
    )
  })
}

test "a book that can't be added leaves nothing behind" with scenarios {
  with_library(Costs { ..plain_costs, recheck_limit: 10 }, () => {
    expect_refusal("add new.epub guide.txt", "the name guide.txt is taken")
    expect_refusal(
      "add old.epub a",
      `the book wasn't copied: "inbox/old.epub": no such file or folder`,
    )
    expect_refusal(
      "add ../costs.json a",
      `the book wasn't copied: "inbox/../costs.json (a path in a folder can't have . or .. as a name, `
        + `an extra slash or a NUL)": the path or the operation is invalid`,
    )
    expect_refusal(
      "add new.epub Fiction/Austen/a",
      "this change needs a recheck_limit of at least 11, and it's set to 10",
    )
    expect run_command("lib keep", input: "add new.epub a\n").stdout
      == "refused: to add books, start the keeper with --inbox\n"
  })
}

test "a link that has taken a book's place isn't removed as that book" with scenarios {
  with_library(plain_costs, () => {
    // A link's size is the length of its target, so this one has the book's.
    remove_file("lib/guide.txt")
    main_host().run_function(() => file_details.make_symlink("guide", "lib/guide.txt"))
    expect_refusal(
      "remove guide.txt",
      "guide.txt isn't as the catalog has it, so check its spelling or rescan",
    )
  })
}

test "a book is refused until its writer has closed it" with scenarios {
  with_library(plain_costs, () => {
    main_host().run_function(() => {
      download = io.open_to_write("inbox/atlas")
      download.add("the first half")
      expect_refusal("add atlas atlas", `"inbox/atlas" is still open for writing`)
      download.add(", and the second")
    })

    expect run_command(keep, input: "add atlas atlas\n") == CommandResult { stdout: "ok\n" }
    expect read_file("lib/atlas") == "the first half, and the second"
  })
}

test "a name may end in a dot, unless the disk would drop it" with scenarios {
  with_library(plain_costs, () => {
    expect run_command(keep, input: "add new.epub Jr./a.\n").stdout == "ok\n"

    // The simulated disk keeps such dots, so this stands in for the second name that FAT would
    // show.
    write_file("lib/.shelves./costs.json", "")
    path = each("Sr./a", "a.")
    expect_refusal(
      "add new.epub {path}",
      "this disk would drop the dot at the end of a name in {path}",
    )
  })
}

fn wont_take(label: Str) -> Text { "refused: this disk won't take a name in {label}\n" }

test "a name that's too long is refused, and nothing is marked, made or rechecked" with scenarios {
  with_library(example_costs(), two_shelves, () => {
    (books, report) = (shelves("scan"), shelves("report"))
    long = "x".repeat(256)
    paths = ["New/{long}", "Other/{long}/n", "'Read later/{long}'", "A/{long}"]
    requests =
      "add n {paths[0]}\nadd n {paths[1]}\nmove A/a.epub {paths[2]}\nmove A/a.epub {paths[3]}\n"
    expect run_command(keep, input: "{requests}list\n") == CommandResult {
      exit_code: 3,
      stdout: "{paths.map(path => wont_take(path)).join("")}{books}ok\n",
    }

    expect shelves("scan") == books and shelves("report") == report

    // This disk takes any 255 bytes.
    longest = "New/{long[1..]}"
    requests_taken =
      "add n {longest}\nadd n 'Dick/Do Androids Dream?.epub'\nmove A/a.epub 'Dune: Messiah/a'\n"
    expect run_command(keep, input: requests_taken) == CommandResult { stdout: "ok\nok\nok\n" }
    listing = shelves("list")
    expect listing == shelves("scan")
    for label in [longest, "'Dick/Do Androids Dream?.epub'"] {
      expect listing.contains(book_line(label, "new\n"))
    }

    expect listing.contains(book_line("'Dune: Messiah/a'", "one\n"))
  })
}

// Names for a path. The first is a folder that's there.
type Name = shelf | plain | own_file | question | longest | too_long | too_many_bytes
type Names = List<Name> where 1 <= it.size <= 3

fn Name.spelling(self) -> Text {
  match self {
    :shelf => "A"
    :plain => "Read later"
    :own_file => "catalog"
    :question => "Dream?"
    :longest => "x".repeat(255)
    :too_long => "x".repeat(256)
    :too_many_bytes => "é".repeat(128)
  }
}

fn own_files() -> List<(Text, List<u8>?)> {
  names = main_host().run_function(() => io.list_names("lib/.shelves"))
  names.map(name => (name, read_file_bytes("lib/.shelves/{name}")))
}

test "a book goes to any path that the disk takes, and any other changes nothing" (
  names: Names,
  is_add: Bool,
) with scenarios {
  set_time_limit(300s)
  if names == [:shelf] { return }
  with_library(example_costs(), two_shelves, has_outages: true, () => {
    // Linux's own driver for FAT says that such a name is invalid, and exfat-fuse that it's
    // missing.
    objection: system.FsError? = each(none, :invalid, :missing)
    Outages.at_question_mark = objection
    (books, files) = (shelves("scan"), own_files())
    label = quoting.quoted(names.map(name => name.spelling()).join("/"))
    (verb, contents) = if is_add { ("add n", "new\n") } else { ("move B/b.epub", "b\n") }
    result = run_command(keep, input: "{verb} {label}\n")
    if names.any(
      name => name.spelling().size > 255 or (name is :question and objection is not none)
    ) {
      expect result == CommandResult { exit_code: 3, stdout: wont_take(label) }
      expect shelves("scan") == books and own_files() == files
    } else {
      expect result == CommandResult { stdout: "ok\n" }
      expect shelves("list").contains(book_line(label, contents))
    }
  })
}

test "at whichever write the disk falters, a name that it won't take changes nothing"
    with scenarios {
  set_time_limit(300s)
  with_library(example_costs(), two_shelves, has_outages: true, () => {
    Outages.at_question_mark = :invalid
    books = shelves("scan")
    process = start_keeper(["save"])
    delay = each(0..=most_writes)
    Outages.outage = Outage { reason: each(:full, :read_only, :other), delay, length: 1 }
    request = "{each("add n", "move B/b.epub")} New/Dream?"
    expect ask(process, request) != "ok\n" and shelves("scan") == books
    if delay == most_writes { expect Outages.failed_writes == 0 }  // So no write was left out.

    // Nor does it get in the way of the next request.
    Outages.outage = none
    expect ask(process, request) == wont_take("'New/Dream?'")
    expect ask(process, "add n New/Dream") == "ok\n"
  })
}

test "a request with several faults is refused for the first that the keeper looks for"
    with scenarios {
  with_library(plain_costs, has_outages: true, () => {
    expect run_command(keep, input: "add new.epub Jr.\n").stdout == "ok\n"

    // Every change is over this limit, and this disk drops final dots and forbids question marks.
    change_costs(Costs { ..plain_costs, recheck_limit: 0 })
    write_file("lib/.shelves./costs.json", "")
    Outages.at_question_mark = :invalid
    for start in ["add new.epub", "move guide.txt"] {
      expect_refusal("{start} New/Dream?", "this disk won't take a name in 'New/Dream?'")
    }

    // Room and the source come before the trial of names.
    set_free_bytes(100_000)
    expect_refusal(
      "add new.epub New/Dream?",
      `the book wasn't copied: "lib/.shelves/incoming": the disk is full`,
    )
    expect_refusal(
      "move guide.txt New/Dream?",
      "the disk is too full to move a book, so remove one first",
    )
    expect_refusal(
      "add old.epub New/Dream?",
      `the book wasn't copied: "inbox/old.epub": no such file or folder`,
    )
    main_host().run_function(() => {
      download = io.open_to_write("inbox/atlas")
      expect_refusal("add atlas New/Dream?", `"inbox/atlas" is still open for writing`)
      download.add("the rest")
    })

    // A save that's needed comes before those, and a look at the destination before that.
    remove_file("lib/.shelves/catalog")
    Outages.too_large = ["catalog"]
    process = start_command(keep)
    long = "x".repeat(256)
    for start in ["add old.epub", "move guide.txt"] {
      expect ask(process, "{start} New/Dream?")
        == "refused: \"lib/.shelves/catalog\": the disk is full\n"
      expect ask(process, "{start} {long}") == wont_take(long)
      expect ask(process, "{start} guide.txt/{long}") == "refused: the name guide.txt/ is taken\n"
      expect ask(process, "{start} Jr.")
        == "refused: this disk would drop the dot at the end of a name in Jr.\n"
    }

    // A move looks for its book first of all.
    expect ask(process, "move gone Jr.") == "refused: there's no book at gone\n"
  })
}

test "a disk that can't try a name refuses an add as a failed copy, and a move as it is"
    with scenarios {
  with_library(plain_costs, has_outages: true, () => {
    Outages.outage = Outage { reason: :read_only }
    problem = `"lib/.shelves/trial": the disk is read-only`
    expect_refusal("add new.epub a", "the book wasn't copied: {problem}")
    expect_refusal("move guide.txt a", problem)
  })
}
