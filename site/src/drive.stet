import ./cargo { Cargo }

pub type Drive { pub readonly capacity: Size, pub readonly files: List<Cargo> }
  // No drive is ever overfilled.
  claim @files.sum(file => file.megabytes()) <= @capacity

pub fn Drive.new(capacity: Size) -> Drive { Drive { capacity, files: [] } }

pub fn Drive.used(self) -> Int { @files.sum(file => file.megabytes()) }

pub fn Drive.room(self) -> Int {
  claim result + @files.sum(file => file.megabytes()) == @capacity

  @capacity - @used()
}

// Returns false if the file is there already, or doesn't fit.
pub fn Drive.add(edit self, file: Cargo) -> Bool {
  claim result == (not old @files.has(file) and file.megabytes() <= old @room())
  claim @capacity == old @capacity
  claim if result { @files == old @files + [file] } else { identical(self, old self) }

  if @files.has(file) or file.megabytes() > @room() { return false }
  @files.push(file)
  true
}

pub fn Drive.would_fit_on(self, capacity: Size) -> Bool { @used() <= capacity }

// Returns false if the files wouldn't fit.
pub fn Drive.resize(edit self, capacity: Size) -> Bool {
  claim result == (old @files.sum(file => file.megabytes()) <= capacity)
  claim @files == old @files
  claim if result { @capacity == capacity } else { identical(self, old self) }

  if not @would_fit_on(capacity) { return false }
  @capacity = capacity
  true
}

pub fn Drive.erase(edit self, file: Cargo) {
  claim every other: Cargo {
    @files.has(other) == (other != file and old @files.has(other))
  }

  claim @capacity == old @capacity

  @files.retain(other => other != file)
}
