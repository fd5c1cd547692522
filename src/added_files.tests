// Someone saves a file of their own while a run is replacing the folder. These tests pause a
// command that does only that, with a few short files, so that they can afford every step.
import io
import sim
import server/scenarios { run_command, write_file }
import ./exports { File }
import ./output_folder

// Writes the sheet of the theme that the command line names.
fn write_sheet() -> u8 {
  files = Env.args().map(theme => File { path: "css/{theme}.css", contents: "generated" })
  output_folder.replace_in("out", files) catch e { return io.report(3, "{e}") }

  0
}

// More than one run makes. Each test checks that, so that no step is left out.
const operation_limit = 200

fn paths_holding(contents: Str) -> List<Text> {
  scenarios.main_host().edit_disk(disk => {
    disk.files.filter_map((path, bytes) => if bytes == contents.bytes { "{path}" } else { none })
  })
}

// Lets this many changes through, and fails all that a run would make after them.
fn stop_disk_after(passing: Int) {
  scenarios.main_host().edit_disk(disk => { disk.failing_changes = [passing] + List.filled(50, 0) })
}

fn mend_disk() {
  scenarios.main_host().edit_disk(disk => { disk.failing_changes = [] })
}

test "an added file is kept, though the disk stops working just after it" with scenarios {
  set_time_limit(120s)
  operation = each(1..=operation_limit)
  scenarios.run(write_sheet, autostart: false, () => {
    _ = run_command("dark")
    (_, added) = sim.pause_at_file_operation(
      operation,
      1m,
      () => run_command("light"),
      _ => {
        write_file("out/color-themes/notes.txt", "mine")
        stop_disk_after(2)
      },
    )

    mend_disk()
    _ = run_command("light")
    if added is not none { expect paths_holding("mine").size == 1 }
    if operation == operation_limit { expect added is none }
  })
}
