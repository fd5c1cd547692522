// What the command does to the output folder, and to other people's files in it.
import sim
import server/scenarios {
  CommandResult, check_all_or_nothing, check_concurrent, read_file, run_command, write_file,
}
import ./main { good, run_design, strict, white_page, with_tool, written }
import ./sample_designs { with_preamble }

test "a theme that's now withheld leaves nothing of an earlier run behind" with scenarios {
  with_tool(() => {
    expect run_design([good]).exit_code == 0
    expect written("css/dark.css") is not none

    expect run_design([strict]).exit_code == 1
    expect written("css/dark.css") is none
    expect written("themes.css") is some(sheet)
      and sheet.contains("light")
      and not sheet.contains("dark")
  })
}

test "someone else's file is never destroyed" with scenarios {
  path = each("out/color-themes/notes.txt", "out/color-themes/css/extra.css")
  has_run_before = each(false, true)
  with_tool(() => {
    if has_run_before { _ = run_design([good]) }
    write_file(path, "mine")
    expect run_design([good]) == CommandResult {
      exit_code: 3,
      stderr: "rolecolors: nothing was written, since it would destroy {path}: move that file first\n",
    }

    expect read_file(path) == "mine"
  })
}

test "a file that's added while a run is under way is never destroyed" with scenarios {
  set_time_limit(120s)
  can_swap = each(true, false)
  last_operation = 400
  operation = each(1..=last_operation)
  with_tool(() => {
    scenarios.main_host().edit_disk(disk => { disk.supports_swaps = can_swap })
    write_file("small", with_preamble([white_page]))
    _ = run_command("small out")
    (ended, added) = sim.pause_at_file_operation(
      operation,
      1m,
      () => run_command("small out"),
      _ => write_file("out/color-themes/notes.txt", "mine"),
    )

    if operation == last_operation { expect added is none }  // So no operation was left out.
    if added is not none { expect written("notes.txt") == "mine" }
    if ended.stderr.contains("destroy") {
      expect ended.stderr.contains(" out/color-themes/notes.txt:")
    }
  })
}

test "someone's file that a crash left in the scratch folder is named, not removed" with scenarios {
  with_tool(() => {
    path = "out/.color-themes.tmp/new/notes.txt"
    write_file(path, "mine")
    expect run_design([good]) == CommandResult {
      exit_code: 3,
      stderr: "rolecolors: a file that was added during a run is now {path}: move it, and run this again\n",
    }

    expect read_file(path) == "mine"
  })
}

test "files beside the folder, and the Finder's in it, don't stop a run" with scenarios {
  with_tool(() => {
    _ = run_design([good])
    write_file("out/logo.svg", "mine")
    write_file("out/color-themes/css/.DS_Store", "")
    expect run_design([good]).exit_code == 0
    expect read_file("out/logo.svg") == "mine"
  })
}

test "two runs at once act as if one ran after the other" with scenarios {
  set_time_limit(120s)
  with_tool(() => {
    write_file("good", with_preamble([good]))
    write_file("strict", with_preamble([strict]))
    check_concurrent("good out", "strict out")
  })
}

test "whatever fails, the files are all old or all new" with scenarios {
  set_time_limit(120s)
  with_tool(() => {
    write_file("other", with_preamble(["themes light", "role page = blue 98"]))
    _ = run_design([strict])
    check_all_or_nothing("other out", ignored_files: ["out/.color-themes.tmp"])
  })
}
