// The fixture folder, which is all that the package can read or write.

part of fixtures

// The name of a file that's directly inside the folder.
pub type FileName = Text
  where not it.is_empty()
    and it != "."
    and it != ".."
    and it.bytes.all(c => c is not '/' | '\\' | 0)

pub port FixtureFolder {
  // Creates or replaces the file, in full or not at all.
  save(name: FileName, contents: [u8]) keeps within forever -> saved | failed(FsError)
  load(name: FileName) readonly within forever -> found(List<u8>) | failed(FsError)
}

// A fixture folder on the disk. The handle keeps every name inside it, even one that's a link.
pub unique type DiskFolder { folder: grants.Writable }

pub fn DiskFolder.new(take folder: grants.Writable) -> DiskFolder { DiskFolder { folder } }

pub DiskFolder is FixtureFolder {
  fn save(self, name: FileName, contents: [u8]) -> FixtureFolder.save uses files {
    // It only writes through the handle, and only what it was given.
    claim never uses files except [grants.Writable.make_folders, grants.Writable.save]
    claim before grants.Writable.save(_, saved_name, data) {
      saved_name == name and data == contents
    }

    claim if result is :saved { grants.Writable.save returned _ }

    @folder.make_folders(".") catch e { return :failed(e.reason) }
    @folder.save(name, contents) catch e { return :failed(e.reason) }
    :saved
  }

  fn load(self, name: FileName) -> FixtureFolder.load uses files.read {
    :found(@folder.readable.read(name) catch e { return :failed(e.reason) })
  }
}
