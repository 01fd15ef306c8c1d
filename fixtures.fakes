// A fixture folder in memory, for the tests of programs that use this package. A test that says
// `with fixtures` gets an empty one, and reaches it as `fixtures.FixtureFolder`.

pub shared type FakeFolder {
  pub files: Map<Text, List<u8>> = Map(),
  pub failure: FsError? = none,  // While this is set, every call fails with it.
}

pub FakeFolder is FixtureFolder {
  fn save(edit self, name: FileName, contents: [u8]) -> FixtureFolder.save {
    if @failure is some(reason) { return :failed(reason) }
    @files[name] = copy contents
    :saved
  }

  fn load(self, name: FileName) -> FixtureFolder.load {
    if @failure is some(reason) { return :failed(reason) }
    :found(@files.get(name) else return :failed(:missing))
  }
}

// Returns a file's text, or none if there's no such file or it isn't text.
pub fn FakeFolder.text(self, name: Str) -> Text? { copy try (try @files.get(name)).utf8() }

with FixtureFolder = FakeFolder {}
