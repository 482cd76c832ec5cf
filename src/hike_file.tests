import system { FakeDisk }

with Fs, Disk, FileInfo, FileControl = FakeDisk.new()

fn mine() -> Location { locate("my.hike") }

fn hike_at(pace: Size) -> Hike {
  var hike = Hike()
  hike.teleport(pace)
  hike
}

// Opens the file, and saves a hike at this pace.
fn saved_at(pace: Size) -> HikeFile {
  var file = open(mine()).0
  file.save(Version(hike_at(pace)))
  file
}

test "a missing file is a new hike, and is created only when that's asked for" {
  var (file, hike) = open(mine())
  expect hike == Hike() and Fs.files.is_empty()
  file.create_if_missing()
  expect read(mine()) == Hike() and Fs.files.keys() == ["my.hike"]
}

test "a hike is in use through every save, can be read meanwhile, and is free afterward" {
  var file = saved_at(1)
  for pace in [2, 3] {
    expect open(mine()) fails Trouble { cause: :in_use, .. }
    file.save(Version(hike_at(pace)))
    expect read(mine()).pace == pace
  }

  _ = take file
  (_reopened, hike) = open(mine())
  expect hike == hike_at(3)
  expect open(mine()) fails Trouble { cause: :in_use, .. }
}

test "of two runs that found no file, the second doesn't write over the first's" {
  var late = open(mine()).0
  _ = saved_at(7)
  expect late.create_if_missing() fails Trouble { cause: :in_use, .. }
  expect read(mine()).pace == 7
}

test "a link leads to the same hike, and stays a link" {
  file_details.make_symlink("my.hike", "link")
  var file = open(locate("link")).0
  for pace in [1, 2] {
    file.save(Version(hike_at(pace)))
    expect read(mine()).pace == pace
    expect open(mine()) fails Trouble { cause: :in_use, .. }
  }
}

test "a full disk leaves the last good save, and no litter" {
  var file = saved_at(1)
  Fs.free_bytes = each(0, 10)
  expect file.save(Version(hike_at(2))) fails Trouble { cause: :unwritable(:full), .. }
  expect read(mine()).pace == 1 and Fs.files.keys() == ["my.hike"]
}

test "whichever step of a save fails, the hike is whole and in use, and the next save works" {
  var file = saved_at(1)
  Fs.failing_changes = [each(0..8)]
  is_saved = {
    file.save(Version(hike_at(2)))
    true
  } catch _ {
    false
  }

  Fs.failing_changes = []
  expect read(mine()).pace == 2 or (read(mine()).pace == 1 and not is_saved)
  expect open(mine()) fails Trouble { cause: :in_use, .. }
  file.save(Version(hike_at(3)))
  expect read(mine()).pace == 3
}

test "a file that's damaged or replaced during a run isn't written over" {
  var file = saved_at(1)
  sound = io.read("my.hike")
  var altered = copy sound
  altered[30] ^= 1
  other: List<u8> = each([], altered, hike_format.encode(hike_at(9)))
  if each(true, false) { io.save("my.hike", other) } else { Fs.files["my.hike"] = other }
  expect file.save(Version(hike_at(2))) fails Trouble { cause: :changed, .. }
  expect io.read("my.hike") == other

  // Saves go on once it's been removed or put back.
  if each(true, false) { io.remove("my.hike") } else { io.save("my.hike", sound) }
  file.save(Version(hike_at(2)))
  expect read(mine()).pace == 2
  expect open(mine()) fails Trouble { cause: :in_use, .. }
}

test "a hike needs saving once it has changed, or its file has" {
  var file = open(mine()).0
  expect not file.needs_saving(0) and file.needs_saving(1)
  file.save(Version(hike_at(1)))
  expect not file.needs_saving(1) and file.needs_saving(2)

  if each(true, false) { io.remove("my.hike") } else { io.save("my.hike", "my notes") }
  expect file.needs_saving(1)
}

test "a read-only hike opens, and isn't changed" {
  _ = saved_at(1)
  file_details.chmod("my.hike", 0o444)
  var (file, hike) = open(mine())
  expect hike.pace == 1
  expect file.save(Version(hike_at(2))) fails Trouble { cause: :unwritable(:denied), .. }
}
