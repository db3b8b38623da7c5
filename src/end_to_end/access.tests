// Who owns a desk and the way to it, who else could change them, and links.
import file_details
import io
import sim
import system
import server/scenarios { CommandResult, main_host, read_file, run_command, start_command, wait }
import ../main {
  all_files, every_command, exists, failure, give, ledger_file, make_folder, make_link, move, ok,
  with_desk, with_machine, with_packets,
}

// The simulated machine's current folder is /here.
fn too_open(folder: Str, mode: Str) -> CommandResult {
  failure("{folder} has mode {mode}, so other users can write it and could swap the desk")
}

fn foreign(place: Str) -> CommandResult {
  failure("{place} belongs to user ID 1001, who could swap the desk")
}

// One part of a path. A link's target is made of parts too.
type Step = down | up | stay | relative_link(List<Step>) | absolute_link(List<Step>)

// The folders and links that a path was laid through, and the names of the folder that it reaches.
type Route { folders: List<Text>, links: List<Text> = [], end: List<Text> }

fn Route.new_place(self) -> Text { "/" + (@end + ["n{@folders.size + @links.size}"]).join("/") }

// Creates a folder or a link for each step that needs one, and returns the path that takes them.
fn Route.lay(edit self, steps: [Step]) -> Text {
  var path = ""
  for step in steps {
    place = @new_place()
    name = place.cut_last('/').1 else panic("it's absolute")
    path += match step {
      :stay => "./"
      :up => {
        _ = @end.pop()
        "../"
      }
      :down => {
        make_folder(system.any_path(place), 0o755)
        @folders.push(place)
        @end.push(name)
        "{name}/"
      }
      :relative_link(inner) | :absolute_link(inner) => {
        @links.push(place)
        is_absolute = step is :absolute_link(_)
        if is_absolute { @end = [] }
        target = (if is_absolute { "/" } else { "./" }) + @lay(inner)
        make_link(target, place)
        "{name}/"
      }
    }
  }

  path
}

// Linux follows at most 40 links in a path.
type FewSteps = List<Step> where count_steps(it) <= 12

fn count_steps(steps: [Step]) -> Int {
  steps.sum(step => match step {
    :relative_link(inner) | :absolute_link(inner) => 1 + count_steps(inner)
    :down | :up | :stay => 1
  })
}

// The tests run as root, whom no mode keeps out.
test "even root can't use a desk that another account owns" with scenarios {
  with_packets(() => {
    _ = ok("claim acme-1 --for bob --into first")
    saved = read_file(ledger_file)
    folder = each("desk", "desk/private")
    give(folder, 1001)
    for command in every_command {
      expect run_command(command) == failure("only the owner of {folder} can do that")
    }

    expect read_file(ledger_file) == saved and read_file("out/terms") is none
  })
}

test "a desk isn't used if others could write its folder, or get into its private one"
    with scenarios {
  with_desk(() => {
    (is_private, mode) = each(
      (false, 0o731),
      (false, 0o713),
      (true, 0o740),
      (true, 0o720),
      (true, 0o710),
      (true, 0o704),
      (true, 0o702),
      (true, 0o701),
    )
    folder: Path = if is_private { "desk/private" } else { "desk" }
    main_host().run_function(() => file_details.chmod(folder, mode))
    for command in ["status", "enroll eve"] {
      expect run_command(command)
        == failure("other users have too much access to {folder.display()}")
    }
  })
}

test "init creates nothing below a folder that others can write" with scenarios {
  with_machine(() => {
    make_folder("deals", 0o777)
    expect run_command("--desk deals/desk init --period 90d") == too_open("/here/deals", "777")
    expect not exists("deals/desk")
  })
}

test "however a desk is reached, it's used only while nobody else can change any part of the way" (
  is_absolute: Bool,
  steps: FewSteps,
) with scenarios {
  with_machine(() => {
    var route = if is_absolute {
      Route { folders: ["/"], end: [] }
    } else {
      Route { folders: ["/", "/here"], end: ["here"] }
    }

    path = (if is_absolute { "/" } else { "" }) + route.lay(steps)
    make_folder(system.any_path(route.new_place()), 0o777, 1001)  // It's beside the way.
    _ = ok("--desk {path}desk init --period 90d")
    commands = ["--desk {path}desk enroll ann", "--desk {path}other init --period 90d"]

    for folder in route.folders {
      mode = sim.one_of([u16(0o775), 0o757, 0o777, 0o2770])
      make_folder(system.any_path(folder), mode)
      for command in commands {
        expect run_command(command) == too_open(folder, mode.to_radix(8))
      }

      make_folder(system.any_path(folder), sim.one_of([u16(0o755), 0o711, 0o1777, 0o1770]))
    }

    for place in route.folders + route.links {
      give(place, 1001)
      for command in commands { expect run_command(command) == foreign(place) }
      give(place, 0)
    }

    // Each would fail now if it had taken effect before.
    for command in commands { _ = ok(command) }
  })
}

test "no command uses a desk whose way has been opened up, and it keeps its history"
    with scenarios {
  with_packets(() => {
    _ = ok("claim acme-1 --for bob --into first")
    status = ok("status")
    files = all_files()

    make_folder("/here", 0o777)
    for command in every_command { expect run_command(command) == too_open("/here", "777") }

    expect all_files() == files and not exists("out")
    make_folder("/here", 0o755)
    expect ok("status") == status
  })
}

test "a command fails if the way is opened up while it waits for its turn" with scenarios {
  with_packets(() => {
    (busy, command) = each(
      ("desk/private/", "claim --for bob --into out"),
      ("desk/private/", "init --period 1h"),
      ("desk/private/papers/", "add-packet acme-2 acme in/acme"),
    )
    files = all_files()
    lock = main_host().run_function(() => io.lock(system.any_path(busy)))
    waiting = start_command(command)
    wait(5s)
    make_folder("/here", 0o777)
    _ = take lock
    expect waiting.wait_for_exit(1m) == 3 and waiting.stderr().contains("/here has mode 777")
    expect all_files() == files
  })
}

test "a packet's folder and --into can be anywhere" with scenarios {
  with_desk(() => {
    make_folder("in", 0o777, 1001)
    _ = ok("add-packet acme-1 acme in/acme")
    _ = ok("claim --for bob --into in/out")
    expect read_file("in/out/terms") == "acme's terms"
  })
}

test "a caller isn't told that another officer's own folders are at fault" with scenarios {
  with_desk(() => {
    for place in ["/here", "desk", "desk/private"] { give(place, 1001) }
    expect run_command(each("status", "init --period 1h", "history --for bob"))
      == failure("only the owner of desk can do that")
  })
}

test "a link among the desk's files can't lead out of it" with scenarios {
  with_packets(() => {
    place = each("desk/private", ledger_file, "desk/private/papers")
    make_folder("open", 0o777)
    move(system.any_path(place), "open/moved")
    make_link("/here/open/moved", place)
    expect run_command("claim --for bob --into out").exit_code == 3
    expect not exists("out")
    if place != "desk/private/papers" { expect run_command("status").exit_code == 3 }
  })
}

test "a link among the desk's files is followed within it, and stays a link" with scenarios {
  with_packets(() => {
    place = each("desk/private", ledger_file, "desk/private/papers")
    move(system.any_path(place), "desk/moved")
    from_link = if place == "desk/private" { "moved" } else { "../moved" }
    make_link(each("/here/desk/moved", from_link), place)
    _ = ok("add-packet acme-2 acme in/acme")
    _ = ok("claim acme-2 --for bob --into out")
    expect read_file("out/terms") == "acme's terms" and ok("status").contains("held by bob")
    link = main_host().run_function(() => io.stat_no_follow(system.any_path(place)))
    expect link?.kind == :link
  })
}
