// Someone saves a file of their own while a run is replacing the folder. These tests pause a
// command that does only that, with a few short files, so that they can afford every step.
import io
import sim
import system
import server/scenarios { CommandResult, run_command, write_file }
import ./exports { File }
import ./output_folder

// Writes the sheet of the theme that the command line names.
fn write_sheet() -> u8 {
  files = Env.args().map(theme => File { path: "css/{theme}.css", contents: "{theme}" })
  output_folder.replace_in("out", files) catch e { return io.report(3, "{e}") }

  0
}

// More than one run makes. The tests check that, so that no step is left out.
const operation_limit = 250
const change_limit = 60

// An operation that comes after the run has first looked for other people's files.
const while_writing = 21

type Operation = Int where 1 <= it <= operation_limit
type Passing = Int where 0 <= it <= change_limit

// Each comes after some more changes have passed. To the files, a disk that stops is like a kill.
type Fault = one_error(Passing) | disk_stops(Passing) | power_cut(Passing, seed: u8)

fn begin_fault(fault: Fault) {
  scenarios.main_host().edit_disk(disk => match fault {
    :one_error(passing) => disk.failing_changes = [passing]
    :disk_stops(passing) => disk.failing_changes = [passing] + List.filled(change_limit, 0)
    :power_cut(passing, _) => disk.power_loss_after = passing
  })
}

fn end_fault(fault: Fault) {
  scenarios.main_host().edit_disk(disk => {
    disk.failing_changes = []
    if fault is :power_cut(_, seed) { disk.restart(seed) }
  })
}

fn paths_holding(contents: Str) -> List<Text> {
  scenarios.main_host().edit_disk(disk => {
    disk.files.filter_map((path, bytes) => if bytes == contents.bytes { "{path}" } else { none })
  })
}

// Saves one file by the folder's name. Another is saved from a terminal that's in the old css
// folder, and so follows that wherever it has moved. Returns the contents of each.
fn add_files() -> List<Text> {
  write_file("out/color-themes/notes.txt", "by name")
  sheet = paths_holding("dark").first() else return ["by name"]
  write_file("{sheet.cut_last('/').0}/extra.css", "from inside")
  ["by name", "from inside"]
}

// Adds files just before one operation of a run, and returns how that run ended, or none if it had
// fewer operations. They have to outlast it and the next run, which has to say where they are.
fn run_with_added_files(can_swap: Bool, operation: Operation, fault: Fault?) -> CommandResult? {
  scenarios.main_host().edit_disk(disk => { disk.supports_swaps = can_swap })
  expect run_command("dark").exit_code == 0
  (ended, added) = sim.pause_at_file_operation(
    operation,
    1m,
    () => run_command("light"),
    _ => {
      contents = add_files()
      if fault is some(coming) { begin_fault(coming) }
      contents
    },
  )

  mine = try added
  if fault is some(past) { end_fault(past) }
  next = run_command("light")
  paths = mine.flat_map(paths_holding)
  expect paths.size == mine.size
  expect next.exit_code == 3 and paths.any(path => next.stderr.contains(path))

  // Once they've been moved away, nothing is left to stop a run.
  scenarios.main_host().run_function(() => for path in paths { io.remove(system.any_path(path)) })
  expect run_command("light").exit_code == 0
  expect paths_holding("light") == ["out/color-themes/css/light.css"]
  expect paths_holding("dark") == []
  ended
}

test "files that are added at any step of a run are kept" with scenarios {
  set_time_limit(120s)
  operation = each(1..=operation_limit)
  scenarios.run(write_sheet, autostart: false, () => {
    ended = run_with_added_files(each(true, false), operation, none)
    if operation == operation_limit { expect ended is none }
  })
}

test "added files are kept if the disk stops working just after they come" with scenarios {
  set_time_limit(120s)
  scenarios.run(write_sheet, autostart: false, () => {
    _ = run_with_added_files(each(true, false), each(1..=operation_limit), :disk_stops(2))
  })
}

test "files that are added during the writing outlast a power cut at any step" with scenarios {
  set_time_limit(120s)
  scenarios.run(write_sheet, autostart: false, () => {
    fault = Fault.power_cut(each(0..=change_limit), each(0, 1))
    _ = run_with_added_files(each(true, false), while_writing, fault)
  })
}

test "files that are added at any step outlast any fault at any later step" (
  can_swap: Bool,
  operation: Operation,
  fault: Fault,
) with scenarios {
  set_time_limit(120s)
  scenarios.run(write_sheet, autostart: false, () => {
    _ = run_with_added_files(can_swap, operation, fault)
  })
}
