// The books and folders on the disk.
import io
import sha256
import ./catalog { Book, Catalog, Shelf }
import ./changes { Change }
import ./incoming
import ./marks { Marks }
import ./places { Folder, Place }

// Reads every book in the library.
pub fn scan(top: io.Folder) -> Catalog {
  var found = Catalog {}
  scan_tree(top, [], edit found)
  found
}

// Reads the books in the marked folders, and no others. A mark is saved before its folder is made,
// so the folder may not be there.
pub fn scan_marked(top: io.Folder, marks: Marks) -> Catalog {
  var found = Catalog {}
  for tree in marks.trees {
    if is_folder(top, tree) { scan_tree(top, tree, edit found) }
  }

  for folder in marks.shelves {
    if is_folder(top, folder) { found.shelves[folder] = read_folder(top, folder).0 }
  }

  found
}

// Makes the change, durably. It never replaces a book.
pub fn carry_out(top: io.Folder, change: Change) {
  // It uses no call that can replace a file, and deletes only the book that it's asked to remove.
  claim never uses files except [
    files.read,
    io.Folder.make_folders,
    io.Folder.rename_new,
    io.Folder.remove,
  ]
  claim before io.Folder.remove(_, path, _) { change is :remove(from) and path == from.path() }

  match change {
    :add(_, to) => move_file(top, incoming.file, to)
    :move(_, from, to) => move_file(top, from.path(), to)
    :remove(from) => top.remove(from.path())
  }
}

fn move_file(top: io.Folder, file: Str, to: Place) {
  if not is_folder(top, to.folder) { top.make_folders(places.path_of(to.folder)) }
  top.rename_new(file, to.path())
}

// Makes these folders durable, and the names in them. A keeper that was killed may have left a
// change that a scan can see and a power cut could still undo.
pub fn sync_folders(top: io.Folder, folders: [Folder]) {
  var paths = Set<Text>()
  for folder in folders {
    paths.add(places.path_of(folder))
    if not folder.is_empty() { paths.add(places.path_of(folder[..folder.size - 1])) }
  }

  top.sync_all(paths.keys())
}

pub fn sync_everything(top: io.Folder) { top.sync_tree() }

fn is_folder(top: io.Folder, folder: Folder) -> Bool {
  // A name that's invalid, as one that's too long is, can be marked but never made.
  found = top.stat(places.path_of(folder)) catch io.Error { reason: :link | :invalid, .. } {
    return false
  }

  found?.kind is some(:folder)
}

fn scan_tree(top: io.Folder, tree: Folder, edit found: Catalog) {
  var waiting: List<Folder> = [tree]
  while waiting.pop() is some(folder) {
    (shelf, subfolders) = read_folder(top, folder)
    for name in subfolders { waiting.push(places.child(folder, name)) }
    found.shelves[folder] = shelf
  }
}

// Returns a folder's books, and the names of its subfolders. Links, pipes and devices are neither.
fn read_folder(top: io.Folder, folder: Folder) -> (Shelf, List<Text>) {
  var shelf: Shelf = Map(), subfolders = List<Text>()
  for entry in top.list(places.path_of(folder)) {
    if places.is_hidden(entry.name) { continue }
    if entry.stat.kind is :folder { subfolders.push(entry.name) }
    if entry.stat.kind is :file {
      file = top.open(places.path_of(places.child(folder, entry.name)))
      shelf[entry.name] = read_book(file, _ => {})
    }
  }

  (shelf, subfolders)
}

// Reads a book once, and passes each piece of it to `also`.
pub fn read_book<E>(file: io.File, also: fn([u8]) fails E) -> Book {
  var hash = sha256.Sha256.new(), size: Size = 0
  file.read_with(chunk => {
    also(chunk)
    hash.add(chunk)
    size += chunk.size
  })

  Book { size, sha256: hash.digest() }
}
