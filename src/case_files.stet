// Reads the files in a case's folder, and notices if one changes while it's in use. This is the
// only module that touches files.
import file_details
import io
import system { FileTime }
import unix { Metadata, Process }
import ./refusals { Refusal }

fn path_in(folder: Path, name: Str) -> Path {
  folder.resolve_inside(name) catch _ {
    fail Refusal { file: name, reason: "isn't a path inside the case's folder" }
  }
}

pub fn read(folder: Path, name: Str) -> List<u8> { io.read(path_in(folder, name)) }

pub fn read_text(folder: Path, name: Str) -> Text { io.read_text(path_in(folder, name)) }

// How many grids may be kept open. The rest of the system's limit is left for the cores.
pub fn spare_files() -> Int {
  if Process.resource_limit(:files) is :ok(limit, _) { limit / 4 } else { 0 }
}

// Which file this is, and which version of it. `cp -p` puts `modified` back, but only the system
// sets `changed`. The time of the last access is left out, since other programs may read the file.
pub data Stamp { device: Int, inode: Int, size: Int, modified: FileTime, changed: FileTime }

fn Stamp.of(file: io.File) -> Stamp {
  Metadata { device, inode, size, modified, changed, .. } = file_details.metadata_of(file)
  Stamp { device, inode, size, modified, changed }
}

// A file that's read in pieces, and has to stay as it was when it was first opened. If it isn't
// kept open, each read opens it again.
pub type WatchedFile { path: Path, pub readonly stamp: Stamp, kept_open: io.File? }

pub fn WatchedFile.open(folder: Path, name: Str, keeps_open: Bool) -> WatchedFile {
  path = path_in(folder, name)
  file = io.open(path)
  WatchedFile { path, stamp: Stamp.of(file), kept_open: if keeps_open { file } else { none } }
}

fn WatchedFile.check_stamp(self, reopened: io.File) {
  if Stamp.of(reopened) != @stamp { fail reopened.error(:changed) }
}

fn read_whole(file: io.File, at: Int, edit into: [u8]) {
  if file.read_at(at, edit into) != into.size { fail file.error(:changed) }
}

pub fn WatchedFile.read(self, at: Int, edit into: [u8]) {
  if @kept_open is some(file) { return read_whole(file, at, edit into) }
  reopened = io.open(@path)
  read_whole(reopened, at, edit into)
  @check_stamp(reopened)
}

// This goes by the file's name, so it also notices if another file has taken its place.
pub fn WatchedFile.check_unchanged(self) { @check_stamp(io.open(@path)) }
