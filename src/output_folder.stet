// Replaces the folder of generated files as a whole. So its files always come from one run, and
// nothing lingers of a theme or a role that's gone.
import io
import ./exports { File }

pub const name = "color-themes"

// Lists the files that a run wrote, so that the next can tell them from other people's.
const manifest = ".generated"

// The new folder is built in here, and the old one is moved in here to be removed.
const scratch = ".color-themes.tmp"
const staged = "{scratch}/new"
const set_aside = "{scratch}/old"

// A file that replacing the folder would have destroyed.
pub data ForeignFile { path: Text }

pub fn replace_in(parent_path: Path, files: [File]) {
  parent = io.Folder.open_or_create(parent_path)
  _lock = parent.lock()
  if parent.exists(name) { refuse_foreign_files(parent, name) }

  parent.remove_tree(scratch)  // An earlier run may have been cut short.
  install(parent, files) catch e {
    abandon(parent) catch _ {}  // The first failure is the one to report.
    fail e
  }

  parent.remove_tree(scratch)
}

// `place` is where the old folder is at the moment.
fn refuse_foreign_files(parent: io.Folder, place: Str) {
  folder = parent.subfolder(place)
  listed = folder.read_text(manifest) catch io.Error { reason: :missing, .. } { "" }
  ours = Set.of(listed.lines())
  for entry in folder.walk("", _ => true) {
    // The Finder leaves a .DS_Store in each folder that someone looks at.
    is_disposable = ours.has(entry.name) or entry.name.split('/').last() == ".DS_Store"
    if entry.stat.kind != :folder and not is_disposable {
      fail ForeignFile { path: parent.name_of("{name}/{entry.name}") }
    }
  }
}

fn install(parent: io.Folder, files: [File]) {
  listing = File {
    path: manifest,
    contents: files.map(file => "{file.path}\n").join("") + "{manifest}\n",
  }

  for file in files + [listing] {
    path = "{staged}/{file.path}"
    parent.make_folders(path.cut_last('/').0, durable: false)
    parent.save(path, file.contents, durable: false)
  }

  parent.sync_tree(scratch)
  if not parent.exists(name) { return parent.rename(staged, name) }

  // Someone may have added a file while ours were being written. So look again once the old folder
  // is out of their reach, and put it back if they have.
  if parent.swap(staged, name) {
    refuse_foreign_files(parent, staged) catch e {
      _ = parent.swap(staged, name)
      fail e
    }
  } else {
    // This disk can't swap, so for a moment there's no folder. There's still never a mixed one.
    parent.rename(name, set_aside)
    refuse_foreign_files(parent, set_aside)
    parent.rename(staged, name)
  }
}

// Clears up after a failure. On a disk that can't swap, that may have come between the two renames.
fn abandon(parent: io.Folder) {
  if parent.exists(set_aside) and not parent.exists(name) { parent.rename(set_aside, name) }
  parent.remove_tree(scratch)
}
