// A command keeps to its folder, even if the path is switched while it runs.
import file_details
import io
import sim
import server/scenarios {
  CommandResult, Peers, read_file, remove_file, run_command, wait, write_file,
}
import ../main { with_recall, with_records }
import ./fakes { World }
import ./helpers {
  copy_folder, finish, from_tube_1, refusal, run_reply, saved_counts, tube_1_summary,
}

with scenarios
with Peers = World()

// A way to make `path` lead to the folder r2 in place of r, and where those two end up.
table Switch | path: Str | first_folder: Str | second_folder: Str {
  link       | "current" | "r"               | "r2"
  move       | "r"       | "old"             | "r"
}

fn Switch.carry_out(self) {
  match self {
    :link => {
      file_details.make_symlink("r2", "next")
      io.rename("next", "current")
    }
    :move => {
      io.rename("r", "old")
      io.rename("r2", "r")
    }
  }
}

// Calls `meanwhile` as the update waits for its holds.
fn update_with_pause(path: Str, meanwhile: fn()) -> Int? {
  Peers.recalls["R-1"].affected.extend(from_tube_1)
  running = scenarios.start_command("update {path} --suspect TUBE-1")
  wait(100ms)
  expect running.exit_code() is none
  meanwhile()
  running.wait_for_exit(1m)
}

test "an update finishes where it began, when another recall's folder takes its path" {
  with_records(() => {
    copy_folder("r", "r2")
    file_details.make_symlink("r", "current")
    expect run_command("open r --id R-1 --reason Cracks").exit_code == 0
    expect run_command("open r2 --id R-2 --reason Leaks").exit_code == 0
    other = read_file("r2/recall.json")

    switch = each(Switch.all)
    expect update_with_pause(switch.path, () => switch.carry_out()) == 0
    expect read_file("{switch.second_folder}/recall.json") == other
    expect run_command("report {switch.first_folder}") == CommandResult { stdout: tube_1_summary }
  })
}

test "an update doesn't erase a reply in a copy that has replaced its folder" {
  with_recall(() => {
    finish("--suspect CATH-3", ["CATH-3"])
    is_removed = each(false, true)
    exit_code = update_with_pause("r", () => {
      copy_folder("r", "r2")
      Switch.move.carry_out()
      if is_removed { io.remove_tree("old") }
      expect run_reply("--used 30").exit_code == 0
    })

    expect saved_counts() == "0 returning, 0 destroyed, 30 used"
    expect exit_code == if is_removed { 1 } else { 0 }
    finish("", from_tube_1 + ["CATH-3"])
  })
}

test "a recall can't be opened where a running update would overwrite it" {
  with_recall(() => {
    exit_code = update_with_pause("r", () => {
      remove_file("r/recall.json")
      expect run_command("open r --id R-2 --reason Leaks")
        == refusal("this folder already has a recall")
    })

    expect exit_code == 0
  })
}

test "a file may be a link to another in its folder, but not to one outside it" {
  with_recall(() => {
    io.make_folders("r/kept")
    io.rename("r/lots.csv", "r/kept/export.csv")
    io.rename("r/recall.json", "r/kept/saved.json")
    file_details.make_symlink("kept/export.csv", "r/lots.csv")
    file_details.make_symlink("kept/saved.json", "r/recall.json")
    finish("--suspect CATH-3", ["CATH-3"])
    expect read_file("r/kept/saved.json")?.contains("Acme") == true

    io.make_folders("r2")
    file_details.make_symlink("../r/kept/saved.json", "r2/recall.json")
    expect run_command("rename r2 --customer Acme --to Zenith")
      == refusal(`"r2/recall.json": access is denied`)
  })
}

test "an update doesn't follow the links of a folder that has taken its path" {
  with_recall(() => {
    copy_folder("r", "r2")
    io.rename("r/recall.json", "r/r.json")
    io.rename("r2/recall.json", "r2/r2.json")
    file_details.make_symlink("r.json", "r/recall.json")
    file_details.make_symlink("r2.json", "r2/recall.json")

    other = read_file("r2/r2.json")
    expect update_with_pause("r", () => Switch.move.carry_out()) == 1
    expect read_file("r/r2.json") == other and read_file("old/r2.json") is none
  })
}

test "whenever its path is switched, each command keeps to the folder where it began" {
  set_time_limit(120s)
  with_recall(() => {
    finish("--suspect CATH-3", ["CATH-3"])
    Peers.recalls["R-1"].affected.add("PACK-1")
    command = each(
      "trace FOLDER TUBE-1",
      "open FOLDER --id R-1 --reason Cracks",
      "update FOLDER --suspect PACK-1",
      "report FOLDER",
      "reply FOLDER --customer Acme --lot CATH-3 --used 1",
      "customers FOLDER",
      "rename FOLDER --customer Acme --to Zenith",
    )
    if command.starts_with("open") { remove_file("r/recall.json") }
    copy_folder("r", "undisturbed")
    expected = run_command(command.replace("FOLDER", "undisturbed"))

    // A command that read any of the other folder's files would refuse it.
    names = io.list_names("r")
    for name in names { write_file("r2/{name}", "other") }
    file_details.make_symlink("r", "current")

    (switch, operation) = (each(Switch.all), each(2..=100))
    (ran, switched) = sim.pause_at_file_operation(
      operation,
      1m,
      () => run_command(command.replace("FOLDER", switch.path)),
      _ => switch.carry_out(),
    )
    if switched is none { return }

    expect operation < 100  // So none was left out.
    expect ran == expected
    expect io.list_names("./{switch.second_folder}") == names
    for name in names { expect read_file("{switch.second_folder}/{name}") == "other" }
  })
}
