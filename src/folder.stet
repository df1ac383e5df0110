// The folder of one corpus, for as long as a command runs. The user may put another corpus in its
// place at any moment, so its files are reached through the open folder, and never by their paths.
// Even that folder can be emptied and used again. So each step also confirms that the folder still
// has the text that it began with: after reading, and just before a change takes effect.
import file_changes
import file_details
import io
import system { Disk }

pub const text_file = "corpus.text"

// The folder never held a corpus, or no longer holds the one that the command began with.
pub type NoCorpus = missing(Text) | replaced(Text)

pub NoCorpus is Shown {
  fn text(self) -> LogLine {
    match self {
      :missing(path) => "{path} isn't a corpus"
      :replaced(path) => "{path} was replaced or removed while it was in use"
    }
  }
}

pub type Access = reading | editing

pub type Folder {
  path: Path,
  handle: io.Folder,
  held_text: HeldText?,  // There's none in a folder that's being made into a corpus.
}

type HeldText {
  file: io.File,  // While this is open, no other file can be given its identity.
  at_first: io.Stat,
}

// Opens a folder for a new corpus, and makes it if need be.
pub fn Folder.open_or_create(path: Path) -> Folder {
  Folder { path, handle: io.Folder.open_or_create(path), held_text: none }
}

pub fn Folder.open(path: Path, access: Access) -> Folder {
  {
    handle = match access {
      :reading => io.Folder.open_to_read(path)
      :editing => io.Folder.open_to_edit(path)
    }

    text = handle.open(find(text_file, handle, path) else fail NoCorpus.missing("{path}"))
    Folder { path, handle, held_text: HeldText { at_first: text.stat(), file: text } }
  } catch io.Error { reason: :missing, .. } {
    fail NoCorpus.missing("{path}")
  }
}

pub fn Folder.text(self) -> io.File { @file(text_file) else fail NoCorpus.replaced("{@path}") }

pub fn Folder.lock(self, shared: Bool = false) -> io.Lock { @handle.lock(shared: shared) }

pub fn Folder.names(self) -> List<Text> {
  names = @handle.list_names()
  @confirm()
  names
}

pub fn Folder.has(self, name: Str) -> Bool {
  exists = @handle.exists(name)
  @confirm()
  exists
}

// Returns none if there's no such file.
pub fn Folder.file(self, name: Str) -> io.File? {
  file: io.File? = if find(name, @handle, @path) is some(found) {
    @handle.open(found) catch io.Error { reason: :missing, .. } { none }
  } else {
    none
  }

  @confirm()
  file
}

// After a crash, the file is the old one or the new one.
pub fn Folder.save(self, name: Str, contents: [u8]) {
  claim never uses files except [
    files.read,
    file_changes.with_uncommitted_file_in,
    Disk.write_at,
    Disk.sync,
    file_changes.PendingFile.commit,
  ]

  options = file_changes.SaveOptions { mode: 0o666 }
  file_changes.with_uncommitted_file_in(@handle, name, options, draft => {
    if Disk.write_at(draft.file, 0, contents) is :failed(why) { fail @handle.error(name, why) }

    // A commit syncs by itself. But that's slow, and the rename has to follow the check at once.
    if @held_text is not none {
      if Disk.sync(draft.file, whole: true) is :failed(why) { fail @handle.error(name, why) }

      @confirm()
    }

    draft.commit()
  })
}

pub fn Folder.remove(self, name: Str) {
  @confirm()
  @handle.remove(name)
}

fn Folder.confirm(self) {
  held = @held_text else return
  if find(text_file, @handle, @path) is not some(name) or @handle.stat(name) != held.at_first {
    fail NoCorpus.replaced("{@path}")
  }
}

// Returns the name under which the file can be opened, if it's there. An open folder follows no
// links, but a corpus's file may be a link to another of its files.
fn find(name: Str, handle: io.Folder, path: Path) -> Text? {
  if (try handle.stat(name)).kind is not :link { return name }

  target = file_details.resolve_inside_text(path, name, :follow) catch e {
    if e.reason is :missing { return none }
    fail handle.error(name, e.reason)
  }

  // That went by the path, which may lead elsewhere by now.
  if io.stat(path) is not some(there)
      or handle.stat() is not some(own)
      or not there.is_same_file(own) {
    fail NoCorpus.replaced("{path}")
  }

  target
}
