import test_tabs { BrowserTab }
import ./fixtures { open_choir, table_rows }

with test_tabs

fn open_staying() -> BrowserTab {
  tab = open_choir()
  tab.click("How long they stayed")
  tab
}

// In 2011's layer, Cy left after 2.5 years, which leaves 3/4. Ed is still here, with 4.4 years, so
// only Di and Flo were watched for 7.5. Flo left then, which leaves 3/8.
test "each layer's figures allow for those who are still here" {
  expect table_rows(open_staying()) == [
    "Founders 2 0 100% 100% All left 5.2 years 9.0 years",
    "2011 4 2 100% 75% 38% 7.5 years 15.7 years",
    "2024 1 1 100% Too soon Too soon Not yet 2.8 years",
  ]
}
