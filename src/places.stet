// Where things are in a library.
import system
import unicode
import ./quoting { quoted }

// The names that lead from the library's top to a folder. The top itself has none.
pub type Folder = List<Text>

// Where a book is, or will be.
pub data Place { folder: Folder, name: Text }

pub data BadPath { path: Text }

pub BadPath is Shown {
  fn text(self) -> LogLine {
    "{@path} has to be a path below the library's top, with no name that's empty or hidden"
  }
}

// Reads a path such as Fiction/Austen/emma.epub.
pub fn Place.parse(path: Str) -> Place {
  // Two texts can stand for the same bytes, so use the one that a scan would give.
  spelled = system.decode_file_name(system.raw_name_bytes(path))
  var folder = spelled.split('/').map(name => Text(name))
  if folder.any(name => name == "" or is_hidden(name) or name.has(0)) { fail BadPath { path } }
  name = folder.pop() else panic("a split has at least one part")
  Place { folder, name }
}

pub data NoFolder { path: Text }

pub NoFolder is Shown {
  fn text(self) -> LogLine { "the library has no folder {@path}" }
}

// Reads a path such as Fiction/Austen or Fiction/Austen/. The top is . or ./ alone.
pub fn parse_folder(path: Str) -> Folder {
  if path is "." | "./" { return [] }
  place = Place.parse(path.trim_suffix("/")) catch _ { fail NoFolder { path } }
  child(place.folder, place.name)
}

// Hidden files and folders aren't part of the library. The keeper's own files are among them.
pub fn is_hidden(name: Str) -> Bool { name.starts_with(".") }

pub fn child(folder: Folder, name: Str) -> Folder { folder + [Text(name)] }

// Returns where a book would be that had this folder's path.
pub fn place_of(folder: Folder) -> Place {
  require not folder.is_empty()

  Place { folder: folder[..folder.size - 1], name: folder[folder.size - 1] }
}

// Returns the path below the library's top, as `io.Folder` takes it.
pub fn path_of(folder: [Text]) -> Text { folder.join("/") }

// Whether a disk that ignores case could take these two folders for one.
pub fn are_alike(a: Folder, b: Folder) -> Bool {
  a != b and unicode.name_key(path_of(a)) == unicode.name_key(path_of(b))
}

pub fn Place.path(self) -> Text { path_of(child(@folder, @name)) }

pub fn Place.label(self) -> Text { quoted(@path()) }

// Returns a folder's path for people to read. It ends in a slash.
pub fn label_of(folder: Folder) -> Text {
  if folder.is_empty() { "./" } else { quoted("{path_of(folder)}/") }
}

expect Place.parse("a/b/c") == Place { folder: ["a", "b"], name: "c" }

expect Place.parse(each("", "/a", "a/", "a//b", "../a", ".shelves/marks", "a\0")) fails BadPath {
  ..,
}

expect parse_folder(each("a/b", "a/b/")) == ["a", "b"]
expect parse_folder(each(".", "./")) == []
expect parse_folder(each("", "/", "/a", "a//", "./a", "a/..", ".shelves")) fails NoFolder { .. }

expect label_of([]) == "./"
expect label_of(["Fiction", "Le Guin"]) == "'Fiction/Le Guin/'"
