import test_tabs { BrowserTab, css, wait }
import ./fixtures { open_choir, table_rows }

with test_tabs

fn open_staying() -> BrowserTab {
  tab = open_choir()
  tab.click("How long they stayed")
  tab
}

// In 2011's layer, Cy left after 2.5 years, which leaves 3/4. Ed is still here, with 4.4 years, so
// only Di and Flo were watched for 7.5. Flo left then, which leaves 3/8.
test "each layer's figures allow for those who are still here" {
  expect table_rows(open_staying()) == [
    "Founders 2 0 100% 100% All left 5.2 years 9.0 years",
    "2011 4 2 100% 75% 38% 7.5 years 15.7 years",
    "2024 1 1 100% Too soon Too soon Not yet 2.8 years",
  ]
}

// The choir's chart is 17 years wide. `height` is from 0 at its bottom to 1 at its top.
fn spot(tab: BrowserTab, years: F64, height: F64) -> (F64, F64) {
  box = tab.bounding_box(css("#strata"))
  (66.0 + (box.width - 86.0) * years / 17.0, 14.0 + (box.height - 60.0) * (1.0 - height))
}

fn is_painted(tab: BrowserTab, years: F64, height: F64) -> Bool {
  (x, y) = spot(tab, years, height)
  tab.color_at(css("#strata"), x, y).a > 220
}

// The top row is Gus, who joined 14.2 years in, and has stayed 2.8.
test "a layer slides to the beginning, and is no longer than it has been watched" {
  tab = open_staying()
  wait(500ms)
  places = [0.2, 2.7, 3.0, 14.0, 14.4, 16.9]
  expect places.filter(years => is_painted(tab, years, 0.8)) == [14.4, 16.9]
  tab.click("Slide to a common beginning")
  wait(2s)
  expect places.filter(years => is_painted(tab, years, 0.8)) == [0.2, 2.7]
}

test "the slider takes over from a glide" {
  tab = open_staying()
  tab.click("Overlay the curves")
  wait(500ms)
  tab.type("Slide the layers", "0.5")
  wait(3s)
  expect tab.value("Slide the layers") == "0.5" and is_painted(tab, 8.0, 0.8)
}
