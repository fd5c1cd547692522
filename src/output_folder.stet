// Replaces the folder of generated files as a whole. So its files always come from one run, and
// nothing lingers of a theme or a role that's gone.
import io
import ./exports { File }

pub const name = "color-themes"

// Lists the files that a run wrote, so that the next can tell them from other people's.
const manifest = ".generated"

// The new folder is built in here, and the old one is moved in here to be removed. Someone may have
// saved a file into a folder that had the real name, so only the draft is ever removed unseen.
const scratch = ".color-themes.tmp"
const draft = "{scratch}/draft"
const staged = "{scratch}/new"
const set_aside = "{scratch}/old"

// A file that replacing the folder would have destroyed.
pub data ForeignFile { path: Text }

// A file that was saved during a run, and went into the scratch folder with the one that it's in.
pub data StrandedFile { path: Text }

pub fn replace_in(parent_path: Path, files: [File]) {
  // Apart from the draft and the manifest, a file is removed only if it was found to be disposable.
  claim before io.Folder.remove_tree(_, path, _) { path == draft }
  claim before io.Folder.remove(_, path, _) {
    path == manifest or last is_disposable(path: path) returned true
  }

  claim never uses files except [
    files.read,
    io.Folder.open_or_create,
    io.Folder.lock,
    io.Folder.make_folders,
    io.Folder.save,
    io.Folder.sync,
    io.Folder.sync_tree,
    io.Folder.rename,
    io.Folder.swap,
    io.Folder.remove,
    io.Folder.remove_tree,
    io.Folder.remove_folder_if_empty,
  ]

  parent = io.Folder.open_or_create(parent_path)
  _lock = parent.lock()
  clear_scratch(parent)  // An earlier run may have been cut short.
  if parent.exists(name) { refuse_foreign_files(parent, name) }

  install(parent, files) catch e {
    clear_scratch(parent) catch _ {}  // The first failure is the one to report.
    fail e
  }

  clear_scratch(parent)
}

// `place` is where the old folder is at the moment.
fn refuse_foreign_files(parent: io.Folder, place: Str) {
  if first_foreign_file(parent.subfolder(place)) is some(path) {
    fail ForeignFile { path: parent.name_of("{name}/{path}") }
  }
}

fn first_foreign_file(folder: io.Folder) -> Text? {
  listed = read_manifest(folder)
  for entry in folder.walk("", _ => true) {
    if entry.stat.kind != :folder and not is_disposable(entry.name, listed) { return entry.name }
  }

  none
}

fn read_manifest(folder: io.Folder) -> Set<Text> {
  text = folder.read_text(manifest) catch io.Error { reason: :missing, .. } { "" }
  Set.of(text.lines().map(line => "{line}"))
}

// The Finder leaves a .DS_Store in each folder that someone looks at.
fn is_disposable(path: Str, listed: Set<Text>) -> Bool {
  listed.has(path) or path.split('/').last() == ".DS_Store"
}

fn install(parent: io.Folder, files: [File]) {
  listing = File {
    path: manifest,
    contents: files.map(file => "{file.path}\n").join("") + "{manifest}\n",
  }

  for file in files + [listing] {
    path = "{draft}/{file.path}"
    parent.make_folders(path.cut_last('/').0, durable: false)
    parent.save(path, file.contents, durable: false)
  }

  parent.sync_tree(scratch)
  parent.sync()  // Or a power cut could lose the scratch folder, with the old one inside it.
  if not parent.exists(name) { return parent.rename(draft, name) }
  parent.rename(draft, staged)

  // Someone may have added a file while ours were being written. So look again once the old folder
  // has lost its name, and put it back if they have.
  if parent.swap(staged, name) {
    refuse_foreign_files(parent, staged) catch e {
      _ = parent.swap(staged, name)
      fail e
    }
  } else {
    // This disk can't swap, so for a moment there's no folder. There's still never a mixed one.
    parent.rename(name, set_aside)
    refuse_foreign_files(parent, set_aside)
    parent.rename(staged, name)
  }
}

fn clear_scratch(parent: io.Folder) {
  if not parent.exists(scratch) { return }

  // On a disk that can't swap, a run may have stopped between its two renames.
  if parent.exists(staged) and parent.exists(set_aside) and not parent.exists(name) {
    parent.rename(set_aside, name)
  }

  parent.remove_tree(draft)
  for place in [staged, set_aside] {
    if parent.exists(place) { remove_generated(parent, place) }
  }

  _ = parent.remove_folder_if_empty(scratch)
}

// Removes a run's files one by one, and each folder only if that leaves it empty.
fn remove_generated(parent: io.Folder, place: Str) {
  folder = parent.subfolder(place)
  listed = read_manifest(folder)
  for entry in reverse folder.walk("", _ => true) {
    if entry.stat.kind == :folder {
      _ = folder.remove_folder_if_empty(entry.name, durable: false)
    } else if entry.name != manifest and is_disposable(entry.name, listed) {
      folder.remove(entry.name, durable: false)
    }
  }

  // The manifest goes last, or after a crash the rest would pass for someone else's.
  folder.sync_tree()
  folder.remove(manifest)
  if not parent.remove_folder_if_empty(place) {
    stranded = first_foreign_file(folder) else fail parent.error(place, :not_empty)
    fail StrandedFile { path: folder.name_of(stranded) }
  }
}
