// A running keeper, which takes a request from each line of standard input. Each reply ends with a
// line that's `ok`, or that begins with `refused:` or `failed:`.
import io
import printf
import shlex
import system
import ./keeper { Keeper }
import ./places { Place }

type Request =
  | add(source: Text, to: Place)
  | move(from: Place, to: Place)
  | remove(Place)
  | list
  | save

type BadRequest = unknown | no_inbox

BadRequest is Shown {
  fn text(self) -> LogLine {
    match self {
      :unknown => "expected add FILE TO, move BOOK TO, remove BOOK, list or save"
      :no_inbox => "to add books, start the keeper with --inbox"
    }
  }
}

fn parse(line: [u8]) -> Request {
  words = shlex.split(system.decode_file_name(line)) else fail BadRequest.unknown
  match words {
    ["add", source, to] => :add(source, Place.parse(to))
    ["move", from, to] => :move(Place.parse(from), Place.parse(to))
    ["remove", book] => :remove(Place.parse(book))
    ["list"] => :list
    ["save"] => :save
    else => fail BadRequest.unknown
  }
}

// Returns what to print before `ok`.
fn perform(edit keeper: Keeper, inbox: read io.Folder?, request: Request) -> Text {
  match request {
    :add(source, to) => keeper.add(inbox else fail BadRequest.no_inbox, source, to)
    :move(from, to) => keeper.move(from, to)
    :remove(place) => keeper.remove(place)
    :list => return keeper.catalog.listing()
    :save => keeper.save()
  }

  ""
}

type Reply = done(output: Text) | refused(reason: Text) | failed(reason: Text)

fn Reply.text(self) -> Text {
  match self {
    :done(output) => "{output}ok\n"
    :refused(reason) => "refused: {printf.replace_control_chars(reason)}\n"
    :failed(reason) => "failed: {printf.replace_control_chars(reason)}\n"
  }
}

fn answer(edit keeper: Keeper, inbox: read io.Folder?, line: [u8]) -> Reply {
  output = perform(edit keeper, inbox, parse(line)) catch e {
    return if e is io.Error(_) { :failed("{e}") } else { :refused("{e}") }
  }

  :done(output)
}

// Runs until the input ends, and then saves. Returns whether every request was done.
pub fn run(top: io.Folder, inbox: read io.Folder?) -> Bool {
  var keeper = Keeper.restart(top), input = io.stdin(), is_all_done = true
  while input.read_line() is some(line) {
    if line.trim().is_empty() { continue }
    reply = answer(edit keeper, inbox, line)
    io.write_stdout(reply.text())
    if reply is not :done(_) { is_all_done = false }

    // After a disk error, nobody knows what was written. That's just like a crash.
    if reply is :failed(_) { keeper = Keeper.restart(top) }
  }

  keeper.save()
  is_all_done
}
