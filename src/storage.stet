// Reading and writing files, without ever overwriting work that this run hasn't seen.
import file_changes { Snapshot }
import io
import ./outline { Outline }
import ./saved

// What the outline's file held when this run last read or wrote it. `is_in_doubt` is true after a
// save that failed but still replaced the file, so that `outline` is no longer what's there.
pub type Stored {
  pub readonly outline: Outline,
  snapshot: Frozen<Snapshot>,
  is_in_doubt: Bool = false,
  // Whether a save has written the file, so that it has work of this run's to lose.
  has_written: Bool = false,
  // What the last save tried to write, if it failed and the file hasn't been read since.
  failed_write: Frozen<Snapshot>? = none,
}

// Whether a save may replace a file that holds this.
spec fn Stored.knows(self, contents: Snapshot) -> Bool {
  contents.bytes == @snapshot.bytes
    or (@failed_write is some(written) and contents.bytes == written.bytes)
}

// Reading a pipe or a device might never end, and the keys would stop working meanwhile.
fn read_ordinary_file(path: Path) -> Snapshot {
  // A folder is refused by the read itself.
  claim before file_changes.snapshot(name, _) {
    last io.stat(name) returned found and (found is none or found?.kind is some(:file | :folder))
  }

  if io.stat(path) is some(stat) and stat.kind is not :file | :folder {
    fail io.error(path, :not_file)
  }

  file_changes.snapshot(path)
}

// A missing file starts a new outline.
pub fn load(path: Path) -> Stored {
  claim never uses files except [io.stat, file_changes.snapshot]

  snapshot = read_ordinary_file(path)
  outline = saved.decode(snapshot.bytes else [])
  Stored { outline, snapshot: Frozen.of(snapshot) }
}

// Writes nothing if the outline is already saved. Fails with `changed` if another program has
// written or removed the file, unless this run has no work of its own, saved or not.
pub fn Stored.save(edit self, path: Path, outline: Outline) {
  // **A save replaces only what this run has read or written itself,** and writes this outline.
  claim before Snapshot.replace_if_unchanged(expected, _, bytes, _) {
    (old self).knows(expected)
      and last saved.encode(encoded) returned text
      and encoded.items == outline.items
      and text.bytes == bytes
  }

  // Nothing that another program wrote is ever taken as known.
  claim every contents: Snapshot {
    if @knows(contents) and not (old self).knows(contents) {
      any saved.encode(_) returned text { contents.bytes == text.bytes }
    }
  }

  // It reports success only if it wrote the outline, or had read or written it before.
  claim if succeeds {
    @outline.items == outline.items
      and (Snapshot.replace_if_unchanged returned _
        or ((old @outline).items == outline.items and not old @is_in_doubt))
  }

  // **Work that was saved earlier is never just assumed to be there still.**
  claim @has_written == (old @has_written or Snapshot.replace_if_unchanged returned _)
  claim if succeeds and old @has_written {
    Snapshot.replace_if_unchanged returned _
      or (last file_changes.snapshot returned found and found.bytes == (old @snapshot).bytes)
  }

  @check_failed_write(path)
  if outline.items == @outline.items and not @is_in_doubt {
    if @has_written and read_ordinary_file(path).bytes != @snapshot.bytes {
      fail io.error(path, :changed)
    }

    return
  }

  contents = saved.encode(outline).into_bytes()
  written = Frozen.of(Snapshot { bytes: contents })
  @snapshot.value.replace_if_unchanged(path, contents) catch e {
    @failed_write = written
    fail e
  }

  self = Stored { outline, snapshot: written, has_written: true }
}

// A save can fail after its rename. The next try mustn't take that for someone else's work, or
// suppose that the old outline is still there. Reading may fail too, and then it's tried again.
fn Stored.check_failed_write(edit self, path: Path) {
  written = @failed_write else return
  if read_ordinary_file(path).bytes == written.bytes {
    @snapshot = written
    @is_in_doubt = true
  }

  @failed_write = none
}

// Saves an outline that can't go in its own file, and returns the new file's name. The user didn't
// ask for this copy, so nobody else may read it.
pub fn rescue(outline: Outline) -> Text {
  claim never uses files except [io.save_new_private]

  contents = saved.encode(outline)
  save_numbered(number => {
    io.save_new_private("unsaved-outline-{number}.json", contents)
    "unsaved-outline-{number}.json"
  })
}

// Returns the new file's name.
pub fn save_export(text: Str) -> Text {
  save_numbered(number => {
    io.save_new("outline-{number}.txt", text)
    "outline-{number}.txt"
  })
}

// Tries 1, 2, 3 and so on, until the name is free.
fn save_numbered(save: fn(Int) -> Text fails io.Error) -> Text {
  var number = 0
  loop {
    number += 1
    return save(number) catch io.Error { reason: :exists, .. } { continue }
  }
}
