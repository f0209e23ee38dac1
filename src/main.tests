// Runs the real main on a simulated machine, whose library is the folder lib. The tests that do so
// are in scenes/, in a file for each subject, and what else they share is in scenes/helpers/.
import json
import server/scenarios { run_command, write_file }
import ./energy { Costs }
import ./outages { FailingDisk }

// A machine's files, each with its path and its contents.
pub type Files = [(Str, [u8])]

// The library that a test has unless it asks for another.
const classics: Files = [
  ("inbox/new.epub", "a new book"),
  ("lib/guide.txt", "guide"),
  ("lib/Fiction/Austen/emma.epub", "emma"),
  ("lib/Fiction/Austen/persuasion.epub", "persuasion"),
  ("lib/Fiction/Verne/moon.epub", "moon"),
  ("lib/Poetry/odes.epub", "odes"),
]

// One book's name is the beginning of another's, so a request that's cut short would make sense.
pub const two_shelves: Files = [
  ("inbox/n", "new\n"),
  ("lib/A/a.epub", "one\n"),
  ("lib/A/a.epub.bak", "two\n"),
  ("lib/B/b.epub", "b\n"),
]

// One folder, which costs more to recheck than `round_costs` allow.
pub const docs: Files = [
  ("inbox/n", "new\n"),
  ("lib/docs/a", "book a\n"),
  ("lib/docs/b", "book b\n"),
  ("lib/docs/c", "book c\n"),
  ("lib/docs/d", "book d\n"),
  ("lib/docs/e", "book e\n"),
  ("lib/docs/f", "book f\n"),
]

// Rechecking a small book costs 110, and a folder 5.
pub const round_costs = Costs {
  write_marks: 100,
  save_catalog: 1000,
  save_entry: 10,
  scan_folder: 5,
  scan_book: 100,
  scan_kib: 10,
  recheck_limit: 400,
  power_loss_percent: 10,
}

pub const example_costs_file: [u8] = embed "../costs.example.json"

pub fn example_costs() -> Costs { store.parse_costs("costs.example.json", example_costs_file) }

fn main_with_outages() -> u8 {
  with Fs = FailingDisk {}, Disk = FailingDisk {}, FileControl = FailingDisk {} { main() }
}

// Plays a scene on a machine whose library isn't set up yet. Its disk obeys `Outages` only if
// `has_outages`, since that makes each simulation slower.
pub fn with_files(files: Files = classics, has_outages: Bool = false, scene: fn()) {
  if has_outages {
    scenarios.run(main_with_outages, autostart: false, files: files, scene)
  } else {
    scenarios.run(main, autostart: false, files: files, scene)
  }
}

// Runs a command that has to succeed, and returns what it printed.
pub fn shelves(arguments: Str) -> Text {
  result = run_command("lib {arguments}")
  expect (result.exit_code, result.stderr) == (0, "")
  result.stdout
}

pub fn set_up(costs: Costs) {
  write_file("costs.json", json.encode(costs))
  _ = shelves("init --costs costs.json")
}

// Plays a scene once `init` has set the library up.
pub fn with_library(costs: Costs, files: Files = classics, has_outages: Bool = false, scene: fn()) {
  with_files(files, has_outages, () => {
    set_up(costs)
    scene()
  })
}
