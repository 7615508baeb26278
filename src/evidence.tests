import file_details
import io
import system { FakeDisk }
import tasks
import ./examination
import ./findings { Finding }
import ./refusals { Refusal }
import ./subjects { Subject, each_zone }

fn disk_with_case() -> FakeDisk {
  header = "NCOLS 2\nNROWS 1\nULXMAP 5\nULYMAP 5\nXDIM 10\nYDIM 10\n"
  listing = `
    {"intact_from":1,"surveys":[
      {"date":"2020-01-01","vegetation":"a.bil","cloud":"clear.bil"},
      {"date":"2021-01-01","vegetation":"b.bil","cloud":"clear.bil"}]}
    `
  zones = `
    {"features":[{"properties":{"name":"Z"},
      "geometry":{"type":"Polygon","coordinates":[[[0,0],[20,0],[20,10],[0,10],[0,0]]]}}]}
    `
  var disk = FakeDisk.new()
  disk.files["c/case.json"] = copy listing.bytes
  disk.files["c/zones.geojson"] = copy zones.bytes
  disk.files["c/permits.geojson"] = copy `{"features":[]}`.bytes
  for name in ["a", "b", "clear"] { disk.files["c/{name}.hdr"] = copy header.bytes }
  disk.files["c/a.bil"] = [1, 1]
  disk.files["c/b.bil"] = [1, 0]
  disk.files["c/clear.bil"] = [0, 0]
  disk
}

with Fs, Disk, FileInfo, FileControl = disk_with_case()

fn examine(loaded: Evidence) -> List<Finding> {
  examination.examine(loaded, each_zone(loaded.case, :patches) + [Subject.together])
}

test "a grid that's cut short or replaced after it was checked gives no figures" {
  loaded = load("c", max_open: each(0, 4))
  expect examine(loaded)[0].tallies[0].cells == 1
  io.save("c/b.bil", [u8(0), 0][..each(1, 2)])
  expect examine(loaded) fails io.Error { reason: :changed, .. }
}

test "a grid that's edited in place after it was checked gives no figures" {
  loaded = load("c", max_open: each(0, 4))
  expect tasks.sleep(1s) == :woke
  io.open_to_write("c/clear.bil").write_at(1, [1])
  expect examine(loaded) fails io.Error { reason: :changed, .. }
}

// This is what `cp -p` does, from a file with the same size and times.
fn overwrite_keeping_times(path: Path, cells: [u8]) {
  file = io.open_to_write(path)
  before = file_details.metadata_of(file)
  file.resize(0)
  file.write_at(0, cells)
  file_details.set_times(path, before.modified, before.accessed)
}

test "a grid that's overwritten with its size and times kept gives no figures" {
  loaded = load("c", max_open: 4)
  expect tasks.sleep(1s) == :woke
  overwrite_keeping_times("c/b.bil", [1, 1])
  expect examine(loaded) fails io.Error { reason: :changed, .. }
}

type Meddling = read | copy_away | overwrite | overwrite_and_undo | replace | swap_and_undo

test "any change to any grid or mask ends the run, whatever is put back, and reading doesn't" {
  loaded = load("c", max_open: each(0, 4))
  expected = examine(loaded)
  expect tasks.sleep(1ms) == :woke

  path: Path = "c/{each("a", "b", "clear")}.bil"
  cells = io.read(path)
  meddling = each(Meddling.all)
  match meddling {
    :read => {}
    :copy_away => file_details.copy_with_times(path, "c/spare")
    :overwrite => overwrite_keeping_times(path, [0, 1])
    :overwrite_and_undo => {
      overwrite_keeping_times(path, [0, 1])
      overwrite_keeping_times(path, cells)
    }
    :replace => {
      file_details.copy_with_times(path, "c/spare")
      overwrite_keeping_times("c/spare", [0, 1])
      io.rename("c/spare", path)
    }
    :swap_and_undo => {
      io.rename(path, "c/spare")
      io.save(path, [0, 1])
      io.rename("c/spare", path)
    }
  }

  if meddling is :read | :copy_away {
    expect examine(loaded) == expected
  } else {
    expect examine(loaded) fails io.Error { reason: :changed, .. }
  }
}

test "a cloud mask may be used again, but a vegetation grid may not" {
  [a, b, a_cloud, b_cloud] =
    List.filled_by(4, _ => "{each("a", "b", "clear")}.bil") else panic("there are four")
  listing = `{"intact_from":1,"surveys":[`
    + "\{\"date\":\"2020-01-01\",\"vegetation\":\"{a}\",\"cloud\":\"{a_cloud}\"},"
    + "\{\"date\":\"2021-01-01\",\"vegetation\":\"{b}\",\"cloud\":\"{b_cloud}\"}]}"
  io.save("c/case.json", listing)
  if Set.of([a, b, a_cloud]).size == 3 and b_cloud == a_cloud {
    expect load("c", max_open: 4).surveys.size == 2
  } else {
    expect load("c", max_open: 4) fails Refusal { file: "case.json", .. }
  }
}

test "a failing disk gives the right figures or none" {
  max_open = each(0, 4)
  expected = examine(load("c", max_open))
  simulate(() => {
    found = examine(load("c", max_open)) catch io.Error(_) { return }
    expect found == expected
  })
}
