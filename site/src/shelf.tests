const poems = Request { id: 1, school: :otgon, book: :native_land, asked: 0 }

test "a book is readable from when its last missing part arrives" {
  half = Shelf().adding(:part(poems, 1), 10).adding(:part(poems, 1), 20)
  expect not half.can_read(poems)
  whole = half.adding(:part(poems, 0), 30).adding(:part(poems, 0), 40)
  expect whole.readable_since(poems) == 30
}
