// A new book is first copied to a hidden file, and then renamed into its folder. So no folder ever
// holds part of a book, and the book's size is known before its mark is planned.
import io
import ./catalog { Book }
import ./library

pub const file = ".shelves/incoming"

// Copies a book to `file`, durably. Fails with `full` unless that leaves `spare_bytes` free.
pub fn receive(top: io.Folder, source: io.File, spare_bytes: Int) -> Book {
  if not has_room(top, source.size(), spare_bytes) { fail top.error(file, :full) }

  // A leftover may be a second name of a book in the library, so it mustn't be written over.
  discard(top)
  draft = top.create_new(file, replacing: none)
  book = source.fail_if_changed(() => library.read_book(source, chunk => draft.add(chunk)))
  draft.sync()
  book
}

pub fn discard(top: io.Folder) { top.remove(file, durable: false) }

fn has_room(top: io.Folder, size: Size, spare_bytes: Int) -> Bool {
  match Disk.free_space(top.handle) {
    :ok(free_bytes) => free_bytes - size >= spare_bytes
    :failed(:unsupported) => true
    :failed(reason) => fail top.error("", reason)
  }
}
