// Steps that several page tests share.
import test_tabs { BrowserTab }

pub fn place(tab: BrowserTab, piece: Str, number: Int) {
  tab.click(piece)
  tab.click("No. {number}, lawn")
}

// Makes the first summer's row of gardener, grump, family and pickler, and starts its harvest.
pub fn harvest_first_summer(tab: BrowserTab) {
  place(tab, "Large family", 4)
  place(tab, "Pickler", 5)
  tab.click("Harvest!")
}
