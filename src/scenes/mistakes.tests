// One library, taken through the common mistakes and mishaps in turn.
import json
import server/scenarios { CommandResult, run_command, write_file }
import /src/main { Files, round_costs, shelves, with_files }
import ./helpers/commands { book_line, loss_warning }
import ./helpers/disk { write_books }

const two_books: Files = [
  ("lib/Fiction/Austen/emma", "emma\n"),
  ("lib/Poetry/odes", "odes\n"),
  ("lib/.covers/emma", "cover\n"),
]

fn expect_error(arguments: Str, mention: Str) {
  result = run_command("lib {arguments}")
  expect (result.exit_code, result.stdout) == (1, "") and result.stderr.contains(mention)
}

const exchanges: [(Str, Str)] = [
  ("move Fiction/Austen/emma Poetry/odes", "refused: the name Poetry/odes is taken"),
  ("move Fiction/Austen/emma Poetry/odes/emma", "refused: the name Poetry/odes/ is taken"),
  ("move Fiction/Austen/emma Poetry", "refused: the name Poetry is taken"),
  ("move Poetry/sonnets Fiction/Austen/emma", "refused: there's no book at Poetry/sonnets"),
  (
    "move Poetry/odes Fiction/Austen/emma",
    "refused: Poetry/odes isn't as the catalog has it, so check its spelling or rescan",
  ),
  (
    "remove .covers/emma",
    `refused: ".covers/emma" has to be a path below the library's top, with no name that's empty or hidden`,
  ),
  ("add n Poetry/odes", "refused: to add books, start the keeper with --inbox"),
  ("rename a b", "refused: expected add FILE TO, move BOOK TO, remove BOOK, list or save"),
  (`move Fiction/Austen/emma "Read later/it's"`, "ok"),
  ("save", "ok"),
]

test "each mistake is named, and the library can be used after it" with scenarios {
  with_files(two_books, () => {
    expect_error("list", "init")
    bad_costs = json.encode(round_costs).replace(`percent":10`, `percent":101`)
    write_file("bad.json", bad_costs)
    expect_error("init --costs bad.json", "power_loss_percent")
    write_file("costs.json", json.encode(round_costs))
    expect shelves("init --costs costs.json") == "scanned 2 books in 4 folders\n"

    write_file("lib/Poetry/odes", "odes, revised\n")
    requests = exchanges.map(((request, _)) => "{request}\n").join("")
    replies = exchanges.map(((_, reply)) => "{reply}\n").join("")
    listing = "./\nFiction/\nFiction/Austen/\nPoetry/\n{book_line("Poetry/odes", "odes\n")}"
      + "'Read later/'\n{book_line(`'Read later/it'\''s'`, "emma\n")}"
    expect run_command("lib keep", input: "{requests}list\n")
      == CommandResult { exit_code: 3, stdout: "{replies}{listing}ok\n" }

    write_file("lib/.shelves/marks", "spoiled\n")
    expect_error("marks", "recover")
    expect run_command("lib recover")
      == CommandResult { stdout: "scanned 2 books in 5 folders\n", stderr: loss_warning }
    expect shelves("report") == """
      estimated energy                       times    joules  share
      marks                                      1  0.000100   7.1%
      saves                                      1  0.001070  75.6%
      recovery                                   1  0.000245  17.3%
      total                                         0.001415

      for comparison
      a full scan and save at each recovery      1  0.001315
      a save after each change                   0  0.000000

      """

    // A lost catalog makes no folder new to a rescan, so this starts from New/Sub.
    write_file("lib/.shelves/catalog", "spoiled\n")
    write_books([("New/n", "book n\n"), ("New/Sub/s", "book s\n")])
    expect run_command("lib rescan New/Sub")
      == CommandResult { stdout: "scanned 1 book in 1 folder\n", stderr: loss_warning }
  })
}
