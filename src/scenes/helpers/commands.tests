// Drives a keeper, and knows what the commands print.
import codec
import sha256
import sim
import server/scenarios {
  CommandResult, HostProcess, becomes_true, read_file_bytes, run_command, start_command,
}
import /src/main { shelves }

pub const keep = "lib keep --inbox inbox"

// Starts a keeper, and leaves it running once it has done these requests.
pub fn start_keeper(requests: [Str]) -> HostProcess {
  process = start_command(keep)
  for request in requests { process.type_text("{request}\n") }
  _ = becomes_true(1m, () => process.stdout().count("\n") == requests.size)
  expect process.stdout() == "ok\n".repeat(requests.size)
  process
}

// Gives a running keeper a request, and returns its reply.
pub fn ask(process: HostProcess, request: Str) -> Text {
  start = process.stdout().size
  process.type_text("{request}\n")
  expect becomes_true(1m, () => process.stdout().size > start)
  process.stdout()[start..]
}

// Ends a keeper's input, and returns its exit code.
pub fn finish(process: HostProcess) -> Int? {
  process.close_input()
  process.wait_for_exit(1m)
}

// Checks that a new keeper refuses this request, and leaves nothing changed or half copied.
pub fn expect_refusal(request: Str, reason: Str) {
  before = shelves("scan")
  expect run_command(keep, input: "{request}\n")
    == CommandResult { exit_code: 3, stdout: "refused: {reason}\n" }
  expect shelves("scan") == before
  expect read_file_bytes("lib/.shelves/incoming") is none
}

const most_operations = 100

// Runs `interfere` just before one of the file operations that `work` leads to. The test is run
// again for each of them. Returns the result of `work`, and that of `interfere`. That's none if
// there were no more operations, or if `interfere` itself says that it came too late.
pub fn at_each_file_operation<A, B>(
  interfere: concurrent fn() -> B?,
  work: concurrent fn() -> A,
) -> (A, B?) {
  operation = each(1..=most_operations)
  (worked, if_run) = sim.pause_at_file_operation(operation, 1m, work, _ => interfere())
  interfered = if_run else none

  // So the first and the last operation were both tried.
  if operation == 1 { expect interfered is not none }
  if operation == most_operations { expect interfered is none }
  (worked, interfered)
}

// What `list` and `scan` print for a book.
pub fn book_line(label: Str, contents: Str) -> Text {
  "{label}\t{contents.size}\t{codec.hex(sha256.sha256(contents))}\n"
}

pub fn no_folder(path: Str) -> CommandResult {
  CommandResult { exit_code: 1, stderr: "shelves: the library has no folder {path}\n" }
}

pub const loss_warning =
  "shelves: the catalog or the marks are missing or damaged, so every book will be read\n"
