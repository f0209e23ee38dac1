// The books and folders on the disk.
import io
import sha256
import ./catalog { Book, Catalog, Shelf }
import ./places { Folder }

// Reads every book in the library.
pub fn scan(top: io.Folder) -> Catalog {
  var found = Catalog {}, waiting: List<Folder> = [[]]
  while waiting.pop() is some(folder) {
    (shelf, subfolders) = read_folder(top, folder)
    for name in subfolders { waiting.push(places.child(folder, name)) }
    found.shelves[folder] = shelf
  }

  found
}

// Returns a folder's books, and the names of its subfolders. Links, pipes and devices are neither.
fn read_folder(top: io.Folder, folder: Folder) -> (Shelf, List<Text>) {
  var shelf: Shelf = Map(), subfolders = List<Text>()
  for entry in top.list(places.path_of(folder)) {
    if places.is_hidden(entry.name) { continue }
    if entry.stat.kind is :folder { subfolders.push(entry.name) }
    if entry.stat.kind is :file {
      shelf[entry.name] = read_book(top.open(places.path_of(places.child(folder, entry.name))))
    }
  }

  (shelf, subfolders)
}

fn read_book(file: io.File) -> Book {
  var hash = sha256.Sha256.new(), size: Size = 0
  file.read_with(chunk => {
    hash.add(chunk)
    size += chunk.size
  })

  Book { size, sha256: hash.digest() }
}
