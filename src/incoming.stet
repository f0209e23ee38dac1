// A new book is first copied to a hidden file, and then renamed into its folder. So no folder ever
// holds part of a book, and the book's size is known before its mark is planned.
import io
import ./catalog { Book }
import ./library
import ./store

pub const file = ".shelves/incoming"

pub data StillOpen { path: Text }

pub StillOpen is Shown {
  fn text(self) -> LogLine { "{@path} is still open for writing" }
}

// Copies the book at `path` in the inbox to `file`, durably. Fails with `full` unless that leaves
// `spare_bytes` free. Once the book is found fit to copy, `last_check` may still stop that.
pub fn receive<E>(
  top: io.Folder,
  inbox: io.Folder,
  path: Str,
  spare_bytes: Int,
  last_check: fn() fails E | io.Error,
) -> Book {
  source = inbox.open(path)
  source.fail_if_changed(() => {
    // A download that's waiting for its next piece doesn't change while it's copied.
    if inbox.is_open_for_writing(path) == true { fail StillOpen { path: inbox.name_of(path) } }
    if not store.has_room(top, source.size(), spare_bytes) { fail top.error(file, :full) }
    last_check()
    copy_in(top, source)
  })
}

fn copy_in(top: io.Folder, source: io.File) -> Book {
  // A leftover may be a second name of a book in the library, so it mustn't be written over.
  top.remove(file, durable: false)
  draft = top.create_new(file, replacing: none)
  book = library.read_book(source, chunk => draft.add(chunk))
  draft.sync()
  book
}

// A leftover can stay on a disk that's read-only, or too full even to remove it.
pub fn discard(top: io.Folder) {
  top.remove(file, durable: false) catch io.Error { reason: :full | :read_only, .. } {}
}
