// Random runs of requests and power cuts, beside a plain model of the library.
import server/scenarios { power_loss, read_file_bytes, run_command, start_command, write_file }
import /src/energy { Costs }
import /src/main { shelves, with_library }
import /src/marks { Marks }
import /src/outages { OutagePlan, Outages }
import /src/places { Place }
import /src/samples { plain_costs }
import ./helpers/commands { ask, keep }
import ./helpers/disk { state_of_disk }
import ./helpers/rules { expect_exact_recovery, expect_marks_suffice, is_book_under, recheck_cost }

with Outages = OutagePlan {}

// Few enough paths that requests often meet.
table Spot | path: Str {
  guide    | "guide.txt"
  emma     | "Fiction/Austen/emma.epub"
  moon     | "Fiction/Verne/moon.epub"
  odes     | "Poetry/odes.epub"
  fiction  | "Fiction/a"
  austen   | "Fiction/Austen/a"
  wells    | "Fiction/Wells/a"
  deep     | "Drama/Greek/Early/a"
}

// Books for the inbox.
table Arrival | size: Size {
  leaflet     | 10
  empty       | 0
  one_kib     | 1024
  just_over   | 1025
  tome        | 6000
}

fn Arrival.contents(self) -> List<u8> { List.filled(@size, u8(Int(self))) }

type Step = add(Arrival, Spot) | move(Spot, Spot) | remove(Spot) | save | lose_power
type Steps = List<Step> where it.size <= 12
type SmallLimit = Int where 20 <= it <= 100
type SmallPrice = Int where 0 <= it <= 60
type SmallPricePerKib = Int where 0 <= it <= 10

fn Step.request(self) -> Text {
  match self {
    :add(book, to) => "add {book.name} {to.path}"
    :move(from, to) => "move {from.path} {to.path}"
    :remove(from) => "remove {from.path}"
    :save | :lose_power => "save"
  }
}

// A plain model of the library: each book's contents, by its path. Returns false if the step makes
// no sense there.
fn Step.apply(self, edit books: Map<Text, List<u8>>) -> Bool {
  match self {
    :add(book, to) if not books.has(to.path) => books[to.path] = book.contents()
    :move(from, to) if books.has(from.path) and not books.has(to.path) => {
      books[to.path] = books.swap_remove(from.path) else panic("it was just found")
    }
    :remove(from) if books.has(from.path) => _ = books.swap_remove(from.path)
    :save | :lose_power => {}
    else => return false
  }

  true
}

fn books_on_disk() -> Map<Text, List<u8>> {
  Map.of_pairs(
    Spot.all.filter_map(spot => (Text(spot.path), try read_file_bytes("lib/{spot.path}")))
  )
}

test "the rules hold after every step, whatever the costs" (
  steps: Steps,
  recheck_limit: SmallLimit,
  write_marks: SmallPrice,
  save_catalog: SmallPrice,
  scan_kib: SmallPricePerKib,
  power_loss_percent: energy.Percent,
) with scenarios {
  set_time_limit(300s)
  costs = Costs {
    ..plain_costs,
    recheck_limit,
    write_marks,
    save_catalog,
    scan_kib,
    power_loss_percent,
  }

  with_library(costs, () => {
    for book in Arrival.all { write_file("inbox/{book.name}", book.contents()) }
    var books = books_on_disk(), process = start_command(keep)
    for step in steps {
      if step is :lose_power {
        power_loss()
        process = start_command(keep)
      }

      var changed = copy books
      is_sensible = step.apply(edit changed)
      reply = ask(process, step.request())
      if is_sensible and not reply.starts_with("refused: this change needs a recheck_limit") {
        expect reply == "ok\n"
        books = changed
      } else {
        expect reply.starts_with("refused: ")
      }

      expect books_on_disk() == books
      expect_marks_suffice(costs)
    }

    expect ask(process, "list") == "{shelves("scan")}ok\n"
    power_loss()
    expect_exact_recovery()
  })
}

// What there's room to save.
type Room = everything | only_marks | nothing

fn Room.too_large(self) -> List<Text> {
  match self {
    :everything => []
    :only_marks => ["catalog"]
    :nothing => ["catalog", "marks"]
  }
}

// Whether README.md lets this book be removed now.
fn Room.allows_removal(self, costs: Costs, book: Place) -> Bool {
  (_, marks, actual) = state_of_disk()
  var needed = if self is :everything { Marks {} } else { copy marks }
  needed.books.get_or_insert(book.folder, Set()).add(book.name)
  recheck_cost(costs, needed, actual) <= costs.recheck_limit
    and (self is not :nothing or is_book_under(marks, book.folder, book.name))
}

type StepsWithRoom = List<(Room, Step)> where it.size <= 12

test "however many saves fail, the rules hold, and a removal is done if it can be marked" (
  steps: StepsWithRoom,
  recheck_limit: SmallLimit,
  write_marks: SmallPrice,
  save_catalog: SmallPrice,
  power_loss_percent: energy.Percent,
) with scenarios {
  set_time_limit(300s)
  costs = Costs { ..plain_costs, recheck_limit, write_marks, save_catalog, power_loss_percent }
  with_library(costs, has_outages: true, () => {
    for book in Arrival.all { write_file("inbox/{book.name}", book.contents()) }
    var books = books_on_disk(), process = start_command(keep)
    for (room, step) in steps {
      Outages.too_large = room.too_large()
      if step is :lose_power {
        power_loss()
        process = start_command(keep)
      }

      var changed = copy books
      is_sensible = step.apply(edit changed)
      is_due: Bool? = match step {
        :remove(spot) => is_sensible and room.allows_removal(costs, Place.parse(spot.path))
        :save | :lose_power if room is :everything => true
        else => if is_sensible { none } else { false }
      }

      reply = ask(process, step.request())
      if reply == "ok\n" { books = changed } else { expect reply.starts_with("refused: ") }
      expect is_due is none or is_due == (reply == "ok\n")
      expect books_on_disk() == books
      expect_marks_suffice(costs)
    }

    expect ask(process, "list") == "{shelves("scan")}ok\n"
    power_loss()
    expect run_command("lib list").stdout == shelves("scan")
    Outages.too_large = []
    expect_exact_recovery()
  })
}
