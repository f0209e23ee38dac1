// Two commands at once, and other programs that write while a change is under way.
import io
import server/scenarios {
  CommandResult, check_concurrent, main_host, read_file, run_command, write_file,
}
import /src/main { shelves, with_library }
import /src/samples { plain_costs }
import ./helpers/commands { ask, at_each_file_operation, keep, start_keeper }
import ./helpers/errands { Errand, tight_costs }

test "no other command takes away a running keeper's marks" with scenarios {
  with_library(plain_costs, () => {
    _ = start_keeper(["remove guide.txt"])
    command = each("init --costs costs.json", "keep", "recover", "list", "rescan", "rescan Poetry")
    expect run_command("lib {command}")
      == CommandResult { exit_code: 1, stderr: "shelves: another keeper is using this library\n" }
    expect shelves("marks") == "shelf ./\n"
  })
}

test "two keepers at once act as if one ran after the other" with scenarios {
  with_library(tight_costs, () => {
    check_concurrent(
      keep,
      each(keep, "lib rescan", "lib rescan Poetry", "lib list"),
      reads: ["lib list", "lib scan"],
      busy: ["another keeper"],
      first_input: "add new.epub Drama/a\n",
      second_input: "move guide.txt Drama/a\n",
    )
  })
}

test "a scan lists a book once, even if it's moved meanwhile" with scenarios {
  with_library(plain_costs, () => {
    check_concurrent(
      "lib scan",
      keep,
      reads: ["lib list"],
      second_input: "move Poetry/odes.epub odes.epub\n",
    )
  })
}

test "a scan shows the library before a change or after it, and never in between" with scenarios {
  with_library(tight_costs, () => {
    request = "{each(Errand.all).request}\n"
    if each(true, false) {
      check_concurrent("lib scan", keep, reads: ["lib list"], second_input: request)
    } else {
      check_concurrent(keep, "lib scan", reads: ["lib list"], first_input: request)
    }
  })
}

// Gives a new keeper a request, and plays another program while it's being done.
fn ask_with_interference(request: Str, interfere: concurrent fn() -> Bool?) -> (Text, Bool?) {
  process = start_keeper(["save"])
  at_each_file_operation(interfere, () => ask(process, request))
}

test "a book that arrives after its name was found free isn't overwritten" with scenarios {
  with_library(plain_costs, () => {
    (request, contents) =
      each(("add new.epub Poetry/a", "a new book"), ("move guide.txt Poetry/a", "guide"))
    (reply, was_first) = ask_with_interference(request, () => {
      is_free = read_file("lib/Poetry/a") is none
      if is_free { write_file("lib/Poetry/a", "another program's") }
      is_free
    })

    if was_first == true {
      expect reply is "refused: the name Poetry/a is taken\n"
        | "failed: \"lib/Poetry/a\": it already exists\n"
      expect read_file("lib/Poetry/a") == "another program's"
      expect read_file("lib/guide.txt") == "guide"
    } else {
      expect reply == "ok\n" and read_file("lib/Poetry/a") == contents
    }

    expect read_file("lib/.shelves/incoming") is none
  })
}

test "a book that's written to while it's copied is refused" with scenarios {
  with_library(plain_costs, () => {
    first_part = "a".repeat(300_000)
    finished = each(first_part + "the end", "b".repeat(first_part.size))
    write_file("inbox/atlas", first_part)
    (reply, was_in_time) = ask_with_interference("add atlas atlas", () => {
      copied = read_file("lib/.shelves/incoming") else read_file("lib/atlas") else ""
      main_host().run_function(() => io.open_to_write("inbox/atlas").write_at(0, finished))
      copied.size < first_part.size
    })

    if reply == "ok\n" {
      expect read_file("lib/atlas") == if was_in_time == true { finished } else { first_part }
    } else {
      expect was_in_time is not none and read_file("lib/atlas") is none
      expect reply
        == "refused: the book wasn't copied: \"inbox/atlas\": it has changed since it was read\n"
    }

    expect read_file("lib/.shelves/incoming") is none
  })
}
