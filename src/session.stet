// A running keeper, which takes a request from each line of standard input. Each reply ends with a
// line that's `ok`, or that begins with `refused:` or `failed:`.
import io
import printf
import sockets
import system
import tasks
import unix
import ./keeper { Keeper }
import ./library
import ./places { Place }
import ./quoting

type Request =
  | add(source: Text, to: Place)
  | move(from: Place, to: Place)
  | remove(Place)
  | list
  | save

type BadRequest = unknown | no_inbox

BadRequest is Shown {
  fn text(self) -> LogLine {
    match self {
      :unknown => "expected add FILE TO, move BOOK TO, remove BOOK, list or save"
      :no_inbox => "to add books, start the keeper with --inbox"
    }
  }
}

fn parse(line: [u8]) -> Request {
  words = quoting.words(line) else fail BadRequest.unknown
  match words {
    ["add", source, to] => :add(source, Place.parse(to))
    ["move", from, to] => :move(Place.parse(from), Place.parse(to))
    ["remove", book] => :remove(Place.parse(book))
    ["list"] => :list
    ["save"] => :save
    else => fail BadRequest.unknown
  }
}

// Returns what to print before `ok`.
fn perform(edit keeper: Keeper, inbox: read io.Folder?, request: Request) -> Text {
  // Once it has begun to change the library, only the disk can stop it.
  claim succeeds or (fails io.Error(_)) or library.carry_out never called

  match request {
    :add(source, to) => keeper.add(inbox else fail BadRequest.no_inbox, source, to)
    :move(from, to) => keeper.move(from, to)
    :remove(place) => keeper.remove(place)
    :list => return keeper.priced.catalog.listing()
    :save => keeper.save()
  }

  ""
}

type Reply = done(output: Text) | refused(reason: Text) | failed(reason: Text)

fn Reply.text(self) -> Text {
  match self {
    :done(output) => "{output}ok\n"
    :refused(reason) => "refused: {printf.replace_control_chars(reason)}\n"
    :failed(reason) => "failed: {printf.replace_control_chars(reason)}\n"
  }
}

// The keeper couldn't recover from a disk error, so this reply is its last.
data Unrecovered { reply: Reply, cause: LogLine }

Unrecovered is Shown {
  fn text(self) -> LogLine { @cause }
}

fn answer(edit keeper: Keeper, inbox: read io.Folder?, line: [u8]) -> Reply {
  // A request that's refused hasn't touched any book or folder.
  claim if succeeds and result is :refused(_) { library.carry_out never called }

  // Nor has it cost a recheck.
  claim if succeeds and result is :refused(_) { Keeper.recover never called }

  // A change is answered `ok` only once the disk has made it.
  claim if succeeds and result is :done(_) {
    library.carry_out returned _ or parse returned :list | :save
  }

  // After a disk error, the keeper goes on only from a recovery.
  claim if succeeds and result is :failed(_) { Keeper.recover returned _ }

  output = perform(edit keeper, inbox, parse(line)) catch e {
    if e is not io.Error(_) { return :refused("{e}") }

    // After a disk error, nobody knows what was written. That's just like a crash.
    reply = Reply.failed("{e}")
    keeper.recover() catch problem { fail Unrecovered { reply, cause: "{problem}" } }
    return reply
  }

  :done(output)
}

// How long a keeper that's asked to stop has to finish its change and save. If it's killed after
// that, its marks are still there.
const time_to_stop = 30s
const stop_signals: [unix.SignalKind] = [:int, :term, :hup]

// Runs until the input ends or a signal asks it to stop, and then saves. Returns whether every
// request that it read was done and answered.
pub fn run(top: io.Folder, inbox: read io.Folder?) -> Bool {
  var keeper = Keeper.restart(top)
  keeper.warn_if_unsaved()
  (is_all_done, signal) = sockets.until_signal(stop_signals, time_to_stop, () => {
    // However it stops, it saves, unless it has failed to recover from a disk error.
    claim Keeper.save called or Keeper.recover failed _

    ending = sockets.receive_signals(stop_signals, signals => serve(edit keeper, inbox, signals))
    tasks.uncanceled(forever, () => keeper.save())
    match ending {
      :stopped(is_done) => is_done
      :broken_stream(problem) => fail problem
    }
  })

  if signal is some(received) { Signals.exit_with_signal(received) }
  is_all_done
}

type Ending = stopped(is_all_done: Bool) | broken_stream(io.Error)

// Fails only if the keeper can't be used again.
fn serve(edit keeper: Keeper, inbox: read io.Folder?, signals: sockets.SignalQueue) -> Ending {
  // Each request that it begins gets a reply, if that can be written.
  claim after answer(_, _, _) returned reply { send(reply) called }
  claim after answer(_, _, _) failed _ { send called }

  var input = io.stdin(), is_all_done = true
  while not tasks.is_canceled() {
    next = read_line(edit input) catch e {
      return if e.reason is :canceled { :stopped(is_all_done) } else { :broken_stream(e) }
    }

    line = next else break
    if is_asked_to_stop(signals) { break }
    if line.bytes.trim().is_empty() { continue }

    reply = if line.is_whole {
      // A signal doesn't cut a request short.
      tasks.uncanceled(forever, () => answer(edit keeper, inbox, line.bytes)) catch e {
        send(e.reply) catch _ {}  // The disk's error is the one to report.
        fail e
      }
    } else {
      Reply.refused("the request has no line ending")
    }

    send(reply) catch e {
      return if e.reason is :canceled | :closed { :stopped(false) } else { :broken_stream(e) }
    }

    if reply is not :done(_) { is_all_done = false }
  }

  :stopped(is_all_done)
}

// A busy task may be canceled some milliseconds after its signal, which is time for many requests.
// The queue has a signal at once, but even one that the keeper was started to ignore. So this then
// waits for the cancel, which ends the sleep.
fn is_asked_to_stop(signals: sockets.SignalQueue) -> Bool {
  if signals.next(wait: 0s) is not none { _ = tasks.sleep(100ms) }
  tasks.is_canceled()
}

// How long a keeper that's asked to stop waits for someone to read its last reply.
const time_to_reply = 2s

// Fails with `canceled` if a signal has come, and the reply couldn't be written even so.
fn send(reply: Reply) {
  text = reply.text()

  // `io.write_stdout` doesn't say whether any of a canceled write got through.
  match Stdout.write_unbuffered(text, time_to_reply.ms()) {
    :done => {}
    :failed(reason) => fail output_error(reason)
    :canceled => tasks.uncanceled(time_to_reply, () => io.write_stdout(text)) catch _ {
      fail output_error(:canceled)
    }
    else => fail output_error(:canceled)
  }
}

fn output_error(reason: system.FsError) -> io.Error { io.Error { path: "standard output", reason } }

// A line is whole if a line feed ended it. Otherwise its sender may have had more to say.
data Line { bytes: List<u8>, is_whole: Bool }

fn read_line(edit input: io.Reader) -> Line? {
  // `Reader.read_line` doesn't say how a line ended, so look ahead first.
  var searched = 0
  while input.fill(searched + 1) > searched and not input.buffered()[searched..].has('\n') {
    searched = input.buffered().size
  }

  is_whole = input.buffered().has('\n')
  Line { bytes: try input.read_line(), is_whole }
}
