// A running keeper, which takes a request from each line of standard input. Each reply ends with a
// line that's `ok`, or that begins with `refused:` or `failed:`.
import io
import printf
import sockets
import tasks
import ./keeper { Keeper }
import ./library
import ./places { Place }
import ./quoting

type Request =
  | add(source: Text, to: Place)
  | move(from: Place, to: Place)
  | remove(Place)
  | list
  | save

type BadRequest = unknown | no_inbox

BadRequest is Shown {
  fn text(self) -> LogLine {
    match self {
      :unknown => "expected add FILE TO, move BOOK TO, remove BOOK, list or save"
      :no_inbox => "to add books, start the keeper with --inbox"
    }
  }
}

fn parse(line: [u8]) -> Request {
  words = quoting.words(line) else fail BadRequest.unknown
  match words {
    ["add", source, to] => :add(source, Place.parse(to))
    ["move", from, to] => :move(Place.parse(from), Place.parse(to))
    ["remove", book] => :remove(Place.parse(book))
    ["list"] => :list
    ["save"] => :save
    else => fail BadRequest.unknown
  }
}

// Returns what to print before `ok`.
fn perform(edit keeper: Keeper, inbox: read io.Folder?, request: Request) -> Text {
  match request {
    :add(source, to) => keeper.add(inbox else fail BadRequest.no_inbox, source, to)
    :move(from, to) => keeper.move(from, to)
    :remove(place) => keeper.remove(place)
    :list => return keeper.catalog.listing()
    :save => keeper.save()
  }

  ""
}

type Reply = done(output: Text) | refused(reason: Text) | failed(reason: Text)

fn Reply.text(self) -> Text {
  match self {
    :done(output) => "{output}ok\n"
    :refused(reason) => "refused: {printf.replace_control_chars(reason)}\n"
    :failed(reason) => "failed: {printf.replace_control_chars(reason)}\n"
  }
}

fn answer(edit keeper: Keeper, inbox: read io.Folder?, line: [u8]) -> Reply {
  // A request that's refused hasn't touched any book or folder.
  claim if succeeds and result is :refused(_) { library.carry_out never called }

  // Nor has it cost a recheck.
  claim if succeeds and result is :refused(_) { Keeper.recover never called }

  // A change is answered `ok` only once the disk has made it.
  claim if succeeds and result is :done(_) {
    library.carry_out returned _ or parse returned :list | :save
  }

  // After a disk error, the keeper goes on only from a recovery.
  claim if succeeds and result is :failed(_) { Keeper.recover returned _ }

  output = perform(edit keeper, inbox, parse(line)) catch e {
    if e is not io.Error(_) { return :refused("{e}") }

    // After a disk error, nobody knows what was written. That's just like a crash.
    keeper.recover()
    return :failed("{e}")
  }

  :done(output)
}

// How long a keeper that's asked to stop has to finish its change and save. If it's killed after
// that, its marks are still there.
const time_to_stop = 30s

// Runs until the input ends or a signal asks it to stop, and then saves. Returns whether every
// request that it read was done and answered.
pub fn run(top: io.Folder, inbox: read io.Folder?) -> Bool {
  var keeper = Keeper.restart(top)
  keeper.warn_if_unsaved()
  (is_all_done, signal) = sockets.until_signal([:int, :term, :hup], time_to_stop, () => {
    // However it stops, it saves, unless it has failed to recover from a disk error.
    claim Keeper.save called or Keeper.recover failed _

    ending = serve(edit keeper, inbox)
    tasks.uncanceled(forever, () => keeper.save())
    match ending {
      :stopped(is_done) => is_done
      :broken_stream(problem) => fail problem
    }
  })

  if signal is some(received) { Signals.exit_with_signal(received) }
  is_all_done
}

type Ending = stopped(is_all_done: Bool) | broken_stream(io.Error)

// Fails only if the keeper can't be used again.
fn serve(edit keeper: Keeper, inbox: read io.Folder?) -> Ending {
  var input = io.stdin(), is_all_done = true
  while not tasks.is_canceled() {
    next = read_line(edit input) catch e {
      return if e.reason is :canceled { :stopped(is_all_done) } else { :broken_stream(e) }
    }

    line = next else break
    if line.bytes.trim().is_empty() { continue }

    reply = if line.is_whole {
      // A signal doesn't cut a request short.
      tasks.uncanceled(forever, () => answer(edit keeper, inbox, line.bytes))
    } else {
      Reply.refused("the request has no line ending")
    }

    io.write_stdout(reply.text()) catch e {
      return if e.reason is :canceled | :closed { :stopped(false) } else { :broken_stream(e) }
    }

    if reply is not :done(_) { is_all_done = false }
  }

  :stopped(is_all_done)
}

// A line is whole if a line feed ended it. Otherwise its sender may have had more to say.
data Line { bytes: List<u8>, is_whole: Bool }

fn read_line(edit input: io.Reader) -> Line? {
  // `Reader.read_line` doesn't say how a line ended, so look ahead first.
  var searched = 0
  while input.fill(searched + 1) > searched and not input.buffered()[searched..].has('\n') {
    searched = input.buffered().size
  }

  is_whole = input.buffered().has('\n')
  Line { bytes: try input.read_line(), is_whole }
}
