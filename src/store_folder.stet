// A store's folder, open and locked until it's dropped.
//
// Its path can be pointed at another store at any moment, by a link or a move. So files are never
// named by that path, only by their place in the folder that was opened.
import file_details
import io

pub type StoreFolder { folder: io.Folder, path: Path, _lock: io.Lock }

// Other readers may have it open too.
pub fn StoreFolder.open_to_read(path: Path) -> StoreFolder {
  locked(io.Folder.open_to_read(path), path, shared: true)
}

pub fn StoreFolder.open_to_edit(path: Path) -> StoreFolder {
  locked(io.Folder.open_to_edit(path), path, shared: false)
}

pub fn StoreFolder.open_or_create(path: Path) -> StoreFolder {
  locked(io.Folder.open_or_create(path), path, shared: false)
}

fn locked(take folder: io.Folder, path: Path, shared: Bool) -> StoreFolder {
  lock = folder.lock(shared: shared)
  StoreFolder { folder, path, _lock: lock }
}

pub fn StoreFolder.list_names(self) -> List<Text> { @folder.list_names() }

// Follows a link, so long as it stays within the folder.
pub fn StoreFolder.read(self, name: Str) -> List<u8> {
  claim if succeeds {
    any io.Folder.read(_, file, _) returned contents {
      contents == result
        and (file == name
          or any StoreFolder.target_of(_, link) returned target { link == name and target == file })
    }
  }

  @folder.read(name) catch io.Error { reason: :link, .. } {
    @folder.read(@target_of(name)) catch io.Error(error) { fail @folder.error(name, error.reason) }
  }
}

// Refuses a link, even a broken one. `day_files.load_or_start` relies on that, since it takes a
// broken link for a day that has no file.
pub fn StoreFolder.save(self, name: Str, contents: [u8]) { @folder.save(name, contents) }

pub fn StoreFolder.sync(self) { @folder.sync() }

// The path no longer leads to the folder that was opened.
pub data Switched {}

// A link can only be resolved by path, so neither the answer nor a failure counts after a switch.
fn StoreFolder.target_of(self, link: Str) -> Text {
  target = file_details.resolve_inside_text(@path, link, :follow) catch error {
    @check_not_switched()
    fail error
  }

  @check_not_switched()
  target
}

fn StoreFolder.check_not_switched(self) {
  opened = file_details.metadata_of(@folder)
  named = file_details.metadata(@path, follow: true) else fail Switched {}
  if named.device != opened.device or named.inode != opened.inode { fail Switched {} }
}
