// Looks at the simulated disk, and changes it behind the program's back.
import io
import json
import server/scenarios { main_host, read_file_bytes, remove_file, write_file }
import /src/catalog { Catalog }
import /src/energy { Costs }
import /src/ledger { Ledger }
import /src/library
import /src/marks { Marks }
import /src/store

pub fn write_books(books: [(Str, Str)]) {
  for (path, contents) in books { write_file("lib/{path}", contents) }
}

pub fn remove_folder(path: Str) {
  main_host().run_function(() => io.Folder.open_to_edit("lib").remove_tree(path))
}

pub fn set_free_bytes(count: Int) { main_host().edit_disk(disk => disk.free_bytes = count) }

pub type Damage = missing | empty | cut_short | one_bit

pub fn damage(file: Str, how: Damage) {
  var contents = read_file_bytes(file) else panic("the file was saved")
  match how {
    :missing => return remove_file(file)
    :empty => contents.clear()
    :cut_short => contents.truncate(contents.size - 1)
    :one_bit => contents[contents.size / 2] ^= 1
  }

  write_file(file, contents)
}

// Leaves marks on the disk, as a keeper does when its battery dies.
pub fn leave_marks(marks: Marks) {
  main_host().run_function(() => store.write_marks(io.Folder.open_to_edit("lib"), marks, Ledger {}))
}

pub fn costs_on_disk() -> Costs {
  main_host().run_function(() => store.read_costs(io.Folder.open_to_read("lib")))
}

pub fn change_costs(costs: Costs) { write_file("lib/.shelves/costs.json", json.encode(costs)) }

// Returns the saved catalog, the marks, and what's really in the library.
pub fn state_of_disk() -> (Catalog, Marks, Catalog) {
  (saved, marks, actual) = main_host().run_function(() => {
    top = io.Folder.open_to_read("lib")
    (store.read_catalog(top), store.read_marks(top)?.marks, library.scan(top))
  })

  (some(catalog), some(on_disk)) = (saved, marks) else panic("the keeper's files are damaged")
  (catalog, on_disk, actual)
}
