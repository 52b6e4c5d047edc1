part of saving

// Removes the hidden files that killed builds of a table left. A save removes only one whose name
// it needs. `file_changes.remove_temps` would take every other file's too, and the program would
// have to be allowed to edit anything.

// A save holds a lock on this byte of its hidden file for as long as it runs.
const in_use_at = 1 << 62

// The hidden name has at least this much of a long name.
const long_name = 200

// Whatever can't be removed is left for a later build, and is no reason for this one to fail.
fn remove_leftovers(table: Path) {
  _ = remove_each_leftover(table) catch io.Error(_) {}
}

fn remove_each_leftover(table: Path) {
  path = file_details.resolve_link(table)  // A save goes where a link leads.
  name = path.name() else panic("the table has just been saved under it")

  // The runtime lets this handle reach only the table, and the names that its saves use.
  :ok(handle) = FileInfo.open_parent(path, :manage) else return
  folder = file_details.folder_of(io.File.of(handle, path.display()))
  for found in io.list_names(path.parent() else ".") {
    if is_hidden_name_for(system.raw_name_bytes(found), name.bytes) {
      _ = remove_if_abandoned(folder, found) catch io.Error(_) {}
    }
  }
}

fn is_hidden_name_for(found: [u8], name: [u8]) -> Bool {
  kept = name_within(found) else return false
  kept == name or kept.size >= long_name and name.starts_with(kept)
}

// A save's hidden file is called .NAME.NUMBERS.saving~. Returns NAME, or none for any other file.
fn name_within(hidden: [u8]) -> [u8]? {
  if not file_trees.is_unfinished(hidden) { return none }
  after_dot = try hidden.strip_prefix(".")
  name_and_numbers = try after_dot.strip_suffix(".saving~")
  (name, _numbers) = name_and_numbers.cut_last('.')
  name
}

fn remove_if_abandoned(folder: io.Folder, name: Str) {
  // Nothing is removed while a build is writing it, or if it's text.
  claim before io.Folder.remove(_, _) {
    last Disk.lock returned :done and last begins_as_text returned false
  }

  file = folder.open_to_write(name, create: false, durable: false)
  if Disk.lock(file.handle, in_use_at, 1, :exclusive) is not :done or begins_as_text(file) {
    return
  }

  // Its build may have finished before the lock was taken, and a new one have taken the name.
  named = file_details.metadata_in(folder, name) else return
  if named.is_same_file(file_details.metadata_of(file)) { folder.remove(name, durable: false) }
}

// No build leaves such a file, so it's the tutor's own, whatever it's called and whatever follows.
fn begins_as_text(file: io.File) -> Bool { content_of(file, first_page_only: true) is :text }
