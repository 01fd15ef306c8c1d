import file_details
import grants
import system { FakeDisk }

with Fs, Disk, FileInfo, FileControl = FakeDisk.new()

fn expect_a_folder() {
  expect FixtureFolder.load("a.json") == :failed(:missing)
  expect FixtureFolder.save("a.json", "a long first version") == :saved
  expect FixtureFolder.save("a.json", "second") == :saved
  expect FixtureFolder.load("a.json") == :found(copy "second".bytes)
}

test "a folder on the disk saves, replaces and loads a file" {
  with FixtureFolder = DiskFolder.new(grants.fake_folder()) { expect_a_folder() }
  expect Fs.files.keys() == ["a.json"]
}

test "the fake folder does the same" with FixtureFolder = FakeFolder {} {
  expect_a_folder()
  expect FixtureFolder.text("a.json") == "second"
}

test "a full disk is reported" {
  Fs.free_bytes = 0
  with FixtureFolder = DiskFolder.new(grants.fake_folder()) {
    expect FixtureFolder.save("a.json", "text") == :failed(:full)
  }
}

test "a file's name can't lead out of the folder" {
  expect FileName.of(each("", ".", "..", "../a", "/a", "a/b", "..\\a", "a\u{0}")) is none
  expect FileName.of("..a b.json") is not none
}

test "a name that's a link out of the folder is neither written nor read through" {
  Fs.files["/outside/kept"] = copy "mine".bytes
  target: Path = each("/outside/kept", "../outside/kept", "/outside/missing", "/outside")
  file_details.make_symlink(target, "a.json")
  before = Fs.files

  with FixtureFolder = DiskFolder.new(grants.fake_folder()) {
    expect Recorder.new().save("a.json", Scrubber.new()) fails FixtureError {
      problem: :folder(:denied),
      ..,
    }

    expect FixtureFolder.load("a.json") == :failed(:denied)
  }

  expect Fs.files == before
}
