// Whether a book may go to a place. An add or a move first calls `vet`, which only looks. Once it
// knows that there's room, it calls `try_names`, which has to write.
import io
import unix
import ./catalog { Catalog }
import ./library
import ./marks { Marks }
import ./places { Folder, Place }
import ./store

// A label names the book or folder that's at fault.
pub type BadDestination = final_dot(label: Text) | taken(label: Text) | impossible_name(label: Text)

pub BadDestination is Shown {
  fn text(self) -> Text {
    match self {
      :final_dot(label) => "this disk would drop the dot at the end of a name in {label}"
      :taken(label) => "the name {label} is taken"
      :impossible_name(label) => "this disk won't take a name in {label}"
    }
  }
}

// Refuses a place for any fault that shows without writing to the disk.
pub fn vet(top: io.Folder, catalog: Catalog, to: Place) {
  claim if succeeds { catalog.book_at(to) is none }

  if loses_final_dot(top, to) { fail BadDestination.final_dot(to.label()) }
  if catalog.book_at(to) is not none { fail BadDestination.taken(to.label()) }

  // Ask the disk too, since it may hold a link by that name, or ignore the case of letters.
  (path, label) = outermost_new_name(catalog, to)
  is_taken = top.exists(path) catch e {
    if is_objection(e) { fail BadDestination.impossible_name(to.label()) }
    fail e
  }

  if is_taken { fail BadDestination.taken(label) }
}

// FAT takes "Jr." to mean "Jr". On such a disk, the keeper's own folder answers to both spellings.
fn loses_final_dot(top: io.Folder, to: Place) -> Bool {
  "{to.path()}/".contains("./") and top.exists("{store.own_folder}.")
}

// Returns the path and the label of the first folder that would be made, or else of the book.
fn outermost_new_name(catalog: Catalog, to: Place) -> (Text, Text) {
  if catalog.missing_folders(to.folder).first() is some(folder) {
    (places.path_of(folder), places.label_of(folder))
  } else {
    (to.path(), to.label())
  }
}

const trial_folder = ".shelves/trial"

// Refuses a place unless the disk takes the book's name, and that of each folder that would be made
// for it. FAT only objects once a name is made, so each is tried out in a hidden folder.
pub fn try_names(top: io.Folder, to: Place) {
  claim never uses files except [
    files.read,
    io.Folder.make_folders,
    io.Folder.create_new,
    io.Folder.remove_tree,
  ]
  claim before io.Folder.remove_tree(_, path, _) { path == trial_folder }

  // A keeper that was killed may have left this. Nothing here has to survive a power cut.
  top.remove_tree(trial_folder, durable: false)
  top.make_folders(trial_folder, durable: false)
  is_possible = new_names(top, to).all(name => can_make(top, name))
  top.remove_tree(trial_folder, durable: false)
  if not is_possible { fail BadDestination.impossible_name(to.label()) }
}

fn new_names(top: io.Folder, to: Place) -> List<Text> {
  var names: List<Text> = [to.name], folder = copy to.folder
  while not library.is_folder(top, folder) and folder.pop() is some(name) { names.push(name) }
  names
}

fn can_make(top: io.Folder, name: Str) -> Bool {
  _ = top.create_new("{trial_folder}/{name}", replacing: none) catch e {
    if is_objection(e) { return false }

    // A path may have the same name twice.
    if e.reason is :exists { return true }
    fail e
  }

  true
}

// Whether the call that has just failed, in a folder that's there, was refused for its name. Some
// FUSE disks call such a name missing, and one that insists on UTF-8 has an error of its own.
fn is_objection(problem: io.Error) -> Bool {
  problem.reason is :invalid | :missing or FileInfo.take_cause(problem.reason)?.name() == "EILSEQ"
}

// A change that was cut short may have left a mark on a folder that it never made. If that folder
// were now made with another spelling, a restart on a disk that ignores case would find it twice.
// That's no reason to refuse the place, but the marks have to be cleared first.
pub fn has_misleading_mark(catalog: Catalog, marks: Marks, to: Place) -> Bool {
  made = catalog.missing_folders(to.folder)
  if made.is_empty() { return false }
  marks.shelves.any(marked => is_misleading(catalog, marked, made))
    or marks.trees.any(marked => is_misleading(catalog, marked, made))
}

fn is_misleading(catalog: Catalog, marked: Folder, made: [Folder]) -> Bool {
  not catalog.shelves.has(marked) and made.any(folder => places.are_alike(marked, folder))
}
