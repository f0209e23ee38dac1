// The keeper's own files, in a hidden folder at the library's top. Each is replaced in one step,
// and is durable once its write returns.
import bytes { Bytes }
import crc
import file_details
import io
import json
import ./catalog { Catalog }
import ./energy { Costs }
import ./ledger { Ledger }
import ./marks { Marks, has_no_overlap }
import ./places { Folder, Place }

pub const own_folder = ".shelves"
const costs_file = ".shelves/costs.json"
const catalog_file = ".shelves/catalog"
const marks_file = ".shelves/marks"

// The ledger shares the marks' file, so keeping it takes no writes of its own.
pub data MarksFile { marks: Marks, ledger: Ledger = Ledger {} }

MarksFile is Bytes { is_saved = true }

pub type StoreError = not_set_up | in_use | bad_costs(file: Text, json.Error)

pub StoreError is Shown {
  fn text(self) -> LogLine {
    match self {
      :not_set_up => "this library isn't set up yet, so run init first"
      :in_use => "another keeper is using this library"
      :bad_costs(file, problem) => "{file}: {problem}"
    }
  }
}

// Keeps other keepers out until the result is dropped, or the process dies.
pub fn lock(top: io.Folder) -> io.Lock {
  top.lock(wait: 0s) catch io.Error { reason: :busy, .. } { fail StoreError.in_use }
}

// Waits for any scans to end, and makes new ones wait until the result is dropped.
pub fn hold_off_scans(top: io.Folder) -> io.Lock { top.subfolder(own_folder).lock() }

// Waits for a keeper's change to end, and makes its next one wait until the result is dropped. A
// library that isn't set up has no keeper to wait for.
pub fn hold_off_changes(top: io.Folder) -> io.Lock? {
  folder = top.subfolder(own_folder) catch io.Error { reason: :missing, .. } { return none }
  folder.lock(shared: true)
}

pub fn parse_costs(file: Str, text: [u8]) -> Costs {
  json.decode_strict<Costs>(text) catch e { fail StoreError.bad_costs(file, e) }
}

pub fn read_costs(top: io.Folder) -> Costs {
  text = top.read(costs_file) catch io.Error { reason: :missing, .. } { fail StoreError.not_set_up }
  parse_costs(top.name_of(costs_file), text)
}

pub fn write_costs(top: io.Folder, costs: Costs) {
  top.make_folders(own_folder)
  top.save(costs_file, json.pretty(json.encode(costs)) + "\n")
}

// What the proofs assume of these files: each read gave this catalog or these marks, or else found
// that they were missing or damaged.
pub spec fn holds(catalog: Catalog, marks: Marks) -> Bool {
  (every read_catalog(_) returned found {
    if found is some(saved) { identical(saved, catalog) }
  })
    and (every read_marks(_) returned found {
      if found is some(file) { identical(file.marks, marks) }
    })
}

pub spec fn was_lost() -> Bool { read_catalog returned none or read_marks returned none }

pub fn warn_of_loss() {
  Log.line("shelves: the catalog or the marks are missing or damaged, so every book will be read")
}

// Returns none if the catalog is missing or damaged.
pub fn read_catalog(top: io.Folder) -> Catalog? {
  bytes.try_decode<Catalog>(try read_checked(top, catalog_file))
}

pub fn write_catalog(top: io.Folder, catalog: Catalog) {
  write_checked(top, catalog_file, bytes.encode(catalog))
}

// The free space to keep for a save, which needs room for a second catalog. Without that, not even
// a removal could be marked. What the catalog has gained since it was saved counts twice, since the
// next save keeps that much, and the one after needs it again.
pub fn spare_bytes(top: io.Folder, gained_bytes: Int) -> Int {
  top.open(catalog_file).size() + 2 * gained_bytes
}

// What a new folder takes on this disk.
pub fn folder_bytes(top: io.Folder) -> Int { file_details.metadata_of(top).block_size }

// Whether `size` more bytes would leave `spare` free. A disk that can't tell is taken to have room.
pub fn has_room(top: io.Folder, size: Size, spare: Int) -> Bool {
  match Disk.free_space(top.handle) {
    :ok(free_bytes) => free_bytes - size >= spare
    :failed(:unsupported) => true
    :failed(reason) => fail top.error("", reason)
  }
}

// At least what a number or a length takes in the catalog's file, and a book apart from its name.
const number_bytes = 8
const book_bytes = 64

// The most that the catalog's file gains from a book at `to`, and from the folders that it needs.
pub fn gain_in_bytes(catalog: Catalog, to: Place) -> Int {
  book_bytes + to.name.size + catalog.missing_folders(to.folder).sum(folder => entry_bytes(folder))
}

// The most that it gains from the folders and books that a recheck found.
pub fn gain_from_recheck(saved: Catalog, found: Catalog) -> Int {
  var total = 0
  for folder, shelf in found.shelves {
    old_shelf = saved.shelves.get(folder)
    if old_shelf is none { total += entry_bytes(folder) }
    for name, book in shelf {
      if old_shelf?.get(name) != book { total += book_bytes + name.size }
    }
  }

  total
}

fn entry_bytes(folder: Folder) -> Int {
  2 * number_bytes + folder.sum(name => number_bytes + name.size)
}

// Returns none if the file is missing or damaged. That never means "no marks", since a power cut
// can lose a whole file on a FAT disk.
pub fn read_marks(top: io.Folder) -> MarksFile? {
  bytes.try_decode<MarksFile>(try read_checked(top, marks_file))
}

pub fn write_marks(top: io.Folder, marks: Marks, ledger: Ledger) {
  proved require has_no_overlap(marks)

  write_checked(top, marks_file, bytes.encode(MarksFile { marks, ledger }))
}

// Whether the file holds what `write_marks` would put in it. That doesn't make it durable.
pub fn has_marks(top: io.Folder, marks: Marks, ledger: Ledger) -> Bool {
  read_checked(top, marks_file) == bytes.encode(MarksFile { marks, ledger })
}

// Makes durable a write that was cut off once its new file was in place.
pub fn sync(top: io.Folder) { top.sync(own_folder) }

// A file ends with a checksum, since cheap flash can spoil bytes that were saved correctly.
fn write_checked(top: io.Folder, file: Str, take contents: List<u8>) {
  contents.put_be32(crc.crc32(0, contents))
  top.save(file, contents) catch e {
    // A save whose last sync fails always gives this reason, so ask the disk for the real one.
    if e.reason is :other {
      sync(top) catch again {
        if is_unwritable(again) { fail again }
      }
    }

    fail e
  }
}

pub fn is_unwritable(problem: io.Error) -> Bool { problem.reason is :full | :read_only }

fn read_checked(top: io.Folder, file: Str) -> List<u8>? {
  var contents = top.read(file) catch io.Error { reason: :missing, .. } { return none }
  checksum = try contents.be32(contents.size - 4)
  contents.truncate(contents.size - 4)
  if crc.crc32(0, contents) == checksum { contents } else { none }
}

test "the catalog's file gains no more than is allowed for" (
  before: Catalog,
  to: Place,
  book: catalog.Book,
) {
  var after = copy before
  after.put(to, book)
  expect bytes.encode(after).size <= bytes.encode(before).size + gain_in_bytes(before, to)
}

test "it gains no more than is allowed for from a recheck" (before: Catalog, found: Catalog) {
  after = before.rechecked(Marks {}.with_shelves(found.shelves.keys()), found)
  expect bytes.encode(after).size <= bytes.encode(before).size + gain_from_recheck(before, found)
}
