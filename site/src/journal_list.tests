import test_tabs { css }
import ./helpers { paused_after }

with test_tabs

test "the journal begins with the latest load, and explains its second copies" {
  tab = paused_after(0)
  expect tab.texts(css(".headline"))[..2]
    == ["North mail left with 14 parts", "Ider bus left with 11 parts"]
  why = "Second copy, backing up the Ider bus. Expected to save 5.3 days."
  expect tab.texts(css(".journal > li:first-child li")) == [
    "History Revision 4 of 4 → Yaruu",
    "First Aid in the Cold 3 of 3 → Tosontsengel {why}",
    "The Clear Tamir 5 of 5 → Tosontsengel {why}",
    "My Native Land 2 of 2 → Urgamal",
  ]
}

test "the town's journal leaves out what happened elsewhere" {
  tab = paused_after(0)
  delivery = "Urgamal can read “The Horse Doctor”, after 9.1 days"
  expect tab.is_visible(delivery)
  tab.click("As you know it")
  expect not tab.is_visible(delivery) and tab.is_visible("North mail left with 14 parts")
}

test "a full drive says how much it left behind" {
  // The South mail took four of a book's six parts, and the Otgon bus two of another's six.
  full = paused_after(0).texts(css(".leftovers")).filter(text => text.starts_with("Drive full"))
  expect full[..2] == ["Drive full: no room for 2 parts.", "Drive full: no room for 4 parts."]
}
