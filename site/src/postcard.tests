import test_tabs { becomes_true }
import ./views/fixtures { open_choir }

test "the picture is a large PNG that's named for the day shown" with test_tabs {
  tab = open_choir()
  tab.type("Date shown", "2011-10-01")
  tab.click("Save a picture")
  expect becomes_true(10s, () => not tab.downloads().is_empty())
  picture = tab.downloads()[0]
  expect picture.name == "The Choir 2011-10-01.png"
  expect picture.body.be32(16) == 2400 and picture.body.be32(20) == 1350
}
