// The file that a hike is kept in. A save replaces it whole, so it can be read at any time. A run
// that may save it holds a lock on the file itself, which ends with the process.
import crc
import file_details
import io
import settings
import system { Disk, FsError }
import ./hike { Hike }
import ./hike_format
import ./outcome { Outcome }

pub data Trouble { file: Text, cause: Cause }

pub type Cause =
  | damaged
  | missing
  | in_use
  | changed
  | no_home
  | unreadable(FsError)
  | unwritable(FsError)

pub Trouble is Shown {
  fn text(self) -> LogLine {
    match @cause {
      :damaged => "{@file} is damaged, or isn't a hike. To start afresh, move it away"
      :missing => "{@file} is missing"
      :in_use => "{@file} is in use by another game or command"
      :changed => "{@file} has been damaged or replaced since it was opened"
      :no_home => "can't find {@file}, since there's no HOME and no absolute XDG_STATE_HOME"
      :unreadable(reason) => "can't read {io.Error { path: @file, reason }}"
      :unwritable(reason) => "can't write {io.Error { path: @file, reason }}"
    }
  }
}

// Only the game's usual file has a folder that's made as needed.
pub type Location { path: Path, folder_to_make: Path? = none }

// With no name, it's the game's usual file.
pub fn locate(named: Path?) -> Location {
  if named is some(path) { return Location { path } }

  no_home = Trouble { file: "pi-hike/hike", cause: :no_home }
  folder = (usual_folder() catch _ { fail no_home }) else fail no_home
  Location { path: "{folder}/hike", folder_to_make: folder }
}

// The XDG rules ask that a path that isn't absolute be ignored.
fn usual_folder() -> Path? {
  if settings.text("XDG_STATE_HOME") is some(state) and state.starts_with("/") {
    settings.path("XDG_STATE_HOME/pi-hike")
  } else {
    settings.path("HOME/.local/state/pi-hike")
  }
}

fn Location.trouble(self, cause: Cause) -> Trouble { Trouble { file: @path.display(), cause } }

// It takes no lock, so it works while the hike is in use.
pub fn read(location: Location) -> Hike {
  claim never uses files except [files.read]

  hike = read_from(file_details.open_regular_file(location.path)) catch e {
    fail location.trouble(if e.reason is :missing { :missing } else { :unreadable(e.reason) })
  }

  hike else fail location.trouble(:damaged)
}

// Returns none if it's damaged.
fn read_from(file: io.File) -> Hike? {
  header = try file.read_exact(0, hike_format.header_size)
  if not hike_format.suits_size(header, file.size()) { return none }
  hike_format.decode(file.read_all())
}

// A hike as it was at one moment, ready to be saved.
pub type Version { pub readonly changes: Size, contents: List<u8> }

pub fn Version.new(hike: Hike) -> Version {
  claim result.changes == hike.changes and hike_format.decode(result.contents) == hike

  Version { changes: hike.changes, contents: hike_format.encode(hike) }
}

pub type HikeFile {
  location: Location,
  // The locked file that this run last read or wrote. It's none until a missing one is created.
  held: Held? = none,
  pub readonly saved_changes: Size = 0,
}

type Held { file: io.File, size: Size, checksum: u64 }

// A missing file is a new hike, and isn't created yet.
pub fn open(location: Location) -> (HikeFile, Hike) {
  claim if succeeds { result.0.saved_changes == result.1.changes }

  {
    file = open_locked(location) else return (HikeFile { location }, Hike())
    hike = read_from(file) else fail location.trouble(:damaged)

    // A run that was killed may have left its last save where a power cut could still undo it. The
    // hike is sound even if this fails, as it may on a read-only disk.
    io.sync_parent(file_details.resolve_link(location.path)) catch _ {}
    (size, checksum) = (file.size(), checksum_of(file))
    (HikeFile { location, held: Held { file, size, checksum }, saved_changes: hike.changes }, hike)
  } catch io.Error(e) {
    fail location.trouble(:unreadable(e.reason))
  }
}

// Returns none if it's missing.
fn open_locked(location: Location) -> io.File? {
  reader = file_details.open_regular_file(location.path) catch io.Error { reason: :missing, .. } {
    return none
  }

  // A read-only file can have only a shared lock, which still keeps out any run that could save it.
  writer: io.File? = io.open_to_write(location.path, create: false) catch e {
    if e.reason is :denied | :read_only { none } else { fail e }
  }

  is_read_only = writer is none
  file = take writer else reader
  file.lock(0s, shared: is_read_only) catch io.Error { reason: :busy, .. } {
    fail location.trouble(:in_use)
  }

  // Another run may have saved a new version since this one was opened, and let go of this one.
  if not location.leads_to(file) { fail location.trouble(:in_use) }
  file
}

fn Location.leads_to(self, file: io.File) -> Bool {
  io.stat(@path) is some(found) and found.is_same_file(file.stat())
}

fn checksum_of(file: io.File) -> u64 {
  var checksum: u64 = 0
  file.read_with(chunk => { checksum = crc.crc64(checksum, chunk) })
  checksum
}

pub fn HikeFile.create_if_missing(edit self) {
  if @held is none { @save(Version(Hike())) }
}

// Whether a hike that has had this many changes should be saved. It should if it has changed since
// the last save, or if that save can't be found as it was left.
pub fn HikeFile.needs_saving(edit self, changes: Size) -> Bool {
  spec can_be_lost = changes == (old @saved_changes) and (old @held) is not none
  claim (HikeFile.inspect called) == can_be_lost
  claim result
    == if can_be_lost { not HikeFile.inspect returned :intact } else { changes != @saved_changes }
  claim @saved_changes == old @saved_changes

  if changes != @saved_changes { return true }

  // A new hike has no save to lose until its file is created.
  if @held is none { return false }
  condition = @inspect() catch _ { return true }
  condition is not :intact
}

// A run's last try at saving. Returns how the run ends, if it would otherwise end with `outcome`.
pub fn HikeFile.finish(edit self, hike: Hike, outcome: Outcome) -> Outcome {
  claim result
    == if outcome is :success and HikeFile.save failed _ { :file_trouble } else { outcome }
  claim (io.report called) == (HikeFile.save failed _)
  claim @saved_changes == hike.changes or HikeFile.save failed _

  // It always asks, and saves just when that's needed.
  claim HikeFile.needs_saving called
  claim before HikeFile.needs_saving(_, changes) { changes == hike.changes }
  claim (HikeFile.save called) == (HikeFile.needs_saving returned true)

  // A run that succeeds has just saved its hike, or has just found it still in the file.
  claim if result is :success {
    @saved_changes == hike.changes
      and (HikeFile.save returned _ or HikeFile.needs_saving returned false)
  }

  if @needs_saving(hike.changes) {
    @save(Version(hike)) catch trouble {
      unsaved: Outcome = if outcome is :success { :file_trouble } else { outcome }
      return unsaved.report("the hike is not saved: {trouble}")
    }
  }

  outcome
}

// If this fails, the file has this version or the one that it had before.
pub fn HikeFile.save(edit self, version: Version) {
  claim @saved_changes == if succeeds { version.changes } else { old @saved_changes }
  claim if succeeds { HikeFile.put returned _ }

  // It replaces only a file that it has just found to be as this run left it.
  claim before HikeFile.put(_, contents, _, _, over) {
    contents == version.contents and (over is :nothing or last HikeFile.inspect returned :intact)
  }

  {
    over: system.Overwrite = match @inspect() {
      :intact => :writable
      :missing => :nothing
      :changed => fail @location.trouble(:changed)
      :taken => fail @location.trouble(:in_use)
    }

    if over is :nothing and @location.folder_to_make is some(folder) { io.make_folders(folder) }
    file_details.with_parent(file_details.resolve_link(@location.path), (folder, name) => {
      @put(version.contents, folder, name, over)
    })
  } catch io.Error(e) {
    fail @location.trouble(
      if e.reason is :exists | :busy { :in_use } else { :unwritable(e.reason) }
    )
  }

  @saved_changes = version.changes
}

// How the file compares with what this run last read or wrote. A lock doesn't stop other programs
// from changing it, and what they leave there mustn't be written over.
type Condition =
  | intact
  | missing
  | changed
  | taken  // This run found no file, and another has made one since.

// Fails only if it can't look. If it finds a copy of its own file, it holds that from then on.
fn HikeFile.inspect(edit self) -> Condition {
  if io.stat(@location.path) is none { return :missing }
  edit held = @held else return :taken
  is_held = @location.leads_to(held.file)
  found = if is_held {
    io.open(@location.path)
  } else {
    open_locked(@location) else return :missing
  }

  if found.size() != held.size or checksum_of(found) != held.checksum { return :changed }
  if not is_held { held.file = found }
  :intact
}

// This is `io.save`, but it locks the new file before that gets the name, and keeps it open. So
// there's no moment at which another run could take the hike.
fn HikeFile.put(edit self, contents: [u8], folder: io.Folder, name: Str, over: system.Overwrite) {
  draft = match Disk.draft(folder.handle, system.raw_name_bytes(name), over, none) {
    :ok(handle) => io.File.of(handle, name)
    :failed(reason) => fail folder.error(name, reason)
  }

  publish(draft, contents) catch e {
    // A failing disk may have renamed it all the same.
    if not (@location.leads_to(draft) catch _ { false }) {
      _ = Disk.unlink(draft.handle)
      fail e
    }
  }

  @held = Held { file: draft, size: contents.size, checksum: crc.crc64(0, contents) }
  folder.sync()
}

fn publish(draft: io.File, contents: [u8]) {
  // The name never leads to a file that's unlocked, or that a power cut could leave unfinished.
  claim before io.File.sync(_) { io.File.add(_, contents) returned _ }
  claim before Disk.publish(_, _, _) { io.File.lock returned _ and io.File.sync returned _ }

  draft.lock(0s)
  draft.add(contents)
  draft.sync()
  match Disk.publish(draft.handle, even_if_canceled: true, stays_open: true) {
    :done => {}
    :failed(reason) => fail draft.error(reason)
    :timed_out | :canceled | :malformed => fail draft.error(:other)
  }
}
