// Keeps other advisors out of the commands folder. Two with different settings would switch the
// same fans back and forth.
import io

pub type FolderLock { path: Path, held: Held? }
type Held { folder: io.Folder, lock: io.Lock }

pub data InUse {}

pub fn FolderLock.new(take path: Path) -> FolderLock { FolderLock { path, held: none } }

// Makes sure that the folder is there, and is this advisor's. A lock stays with its folder, so one
// that has been removed or replaced has to be locked again.
pub fn FolderLock.hold(edit self) {
  claim never uses files except [
    files.read,
    io.make_folders,
    io.Folder.open_to_edit,
    io.Folder.lock,
  ]

  if @is_current() { return }

  @held = none
  io.make_folders(@path)
  folder = io.Folder.open_to_edit(@path)
  lock = folder.lock(0s) catch io.Error { reason: :busy, .. } { fail InUse {} }
  @held = Held { folder, lock }
}

fn FolderLock.is_current(self) -> Bool {
  @held is some(held)
    and io.stat(@path) is some(named)
    and held.folder.stat() is some(locked)
    and named.is_same_file(locked)
}
