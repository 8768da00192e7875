import ./cargo { Request }

const atlas = Request { id: 1, school: :otgon, book: :atlas, asked: 0 }

test "a drive fills to the last megabyte, and no further" {
  var drive = Drive(17)
  expect drive.add(:part(atlas, 0)) and drive.add(:part(atlas, 1))
  expect not drive.add(:part(atlas, 2))
  expect drive.add(:request(atlas)) and drive.room() == 0
  drive.erase(:part(atlas, 0))
  expect drive.used() == 9
  expect not drive.add(:part(atlas, 1))
}

test "a drive shrinks to the size of its files, and no further" {
  var drive = Drive(64)
  expect drive.add(:part(atlas, 1)) and drive.add(:request(atlas)) and drive.add(:part(atlas, 0))
  expect not drive.resize(16) and drive.capacity == 64
  expect drive.resize(17) and drive.room() == 0
  expect drive.files == [:part(atlas, 1), :request(atlas), :part(atlas, 0)]
}
