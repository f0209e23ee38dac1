// Whether the disk takes a name. FAT only objects once the name is made, so each is tried out in a
// hidden folder of the keeper's own.
import io
import unix
import ./library
import ./places { Place }

const trial_folder = ".shelves/trial"

pub data Impossible { label: Text }

pub Impossible is Shown {
  fn text(self) -> Text { "this disk won't take a name in {@label}" }
}

// Fails with `Impossible` unless the disk takes the book's name, and that of each folder that would
// be made for it.
pub fn check(top: io.Folder, to: Place) {
  claim never uses files except [
    files.read,
    io.Folder.make_folders,
    io.Folder.create_new,
    io.Folder.remove_tree,
  ]
  claim before io.Folder.remove_tree(_, path, _) { path == trial_folder }

  // A keeper that was killed may have left this. Nothing here has to survive a power cut.
  top.remove_tree(trial_folder, durable: false)
  top.make_folders(trial_folder, durable: false)
  is_possible = new_names(top, to).all(name => can_make(top, name))
  top.remove_tree(trial_folder, durable: false)
  if not is_possible { fail Impossible { label: to.label() } }
}

fn new_names(top: io.Folder, to: Place) -> List<Text> {
  var names: List<Text> = [to.name], folder = copy to.folder
  while not library.is_folder(top, folder) and folder.pop() is some(name) { names.push(name) }
  names
}

fn can_make(top: io.Folder, name: Str) -> Bool {
  _ = top.create_new("{trial_folder}/{name}", replacing: none) catch e {
    if is_objection(e) { return false }

    // A path may have the same name twice.
    if e.reason is :exists { return true }
    fail e
  }

  true
}

// Whether the call that has just failed, in a folder that's there, was refused for its name. Some
// FUSE disks call such a name missing, and one that insists on UTF-8 has an error of its own.
pub fn is_objection(problem: io.Error) -> Bool {
  problem.reason is :invalid | :missing or FileInfo.take_cause(problem.reason)?.name() == "EILSEQ"
}
