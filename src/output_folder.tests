// These tests use a few short files, so that they can afford every fault on both kinds of disk.
import system { FakeDisk }

with Fs, Disk, FileInfo, FileControl = FakeDisk.new()

const earlier: List<File> = [
  File { path: "css/dark.css", contents: "old" },
  File { path: "themes.css", contents: "old" },
]

const later: List<File> = [
  File { path: "css/light.css", contents: "new" },
  File { path: "themes.css", contents: "new" },
]

// More than one run makes. Each test checks that, so that no step is left out.
const change_limit = 60

// Returns what a reader finds in the folder.
fn installed() -> List<File> {
  found = Fs.files.filter_map((path, bytes) => {
    inside = try path.strip_prefix("out/color-themes/")
    if inside == manifest { none } else { File { path: inside, contents: bytes.utf8_lossy() } }
  })

  found.sorted_by(file => file.path[..])
}

fn expect_next_run_to_finish() {
  replace_in("out", later)
  expect installed() == later
  expect io.list_names("out") == ["color-themes"]
}

test "the folder is replaced, whether or not the disk can swap" {
  Fs.supports_swaps = each(true, false)
  replace_in("out", earlier)
  expect installed() == earlier
  expect_next_run_to_finish()
}

test "a run that meets a disk error leaves the old files or the new ones" {
  Fs.supports_swaps = each(true, false)
  replace_in("out", earlier)

  passing = each(0..=change_limit)
  Fs.failing_changes = [passing]
  var has_failed = false
  replace_in("out", later) catch _ { has_failed = true }
  expect installed() == later or (has_failed and installed() == earlier)
  if passing == change_limit { expect not Fs.failing_changes.is_empty() }

  Fs.failing_changes = []
  expect_next_run_to_finish()
}

test "a power cut leaves the old files or the new ones, or none if the disk can't swap" {
  can_swap = each(true, false)
  Fs.supports_swaps = can_swap
  replace_in("out", earlier)

  passing = each(0..=change_limit)
  Disk.power_loss_after = passing
  var has_failed = false
  replace_in("out", later) catch _ { has_failed = true }
  if passing == change_limit { expect not has_failed }

  Disk.restart(each(0..4))
  found = installed()
  expect found == later or (has_failed and (found == earlier or (not can_swap and found == [])))
  expect_next_run_to_finish()
}

test "a folder that a power cut left set aside is put back, even if the next run can't write" {
  Fs.supports_swaps = false
  replace_in("out", earlier)
  Disk.power_loss_after = each(0..=change_limit)
  replace_in("out", later) catch _ {}
  Disk.restart(0)

  Fs.max_file_size = 0
  expect replace_in("out", later) fails io.Error { reason: :too_large, .. }
  expect [earlier, later].has(installed())
}

test "a file that has the folder's name is left alone" {
  Fs.files["out/color-themes"] = copy "mine".bytes
  expect replace_in("out", later) fails io.Error { .. }
  expect io.read_text("out/color-themes") == "mine"
}
