// Steps that several page tests share.
import test_tabs { BrowserTab }

pub fn place(tab: BrowserTab, piece: Str, number: Int) {
  tab.click(piece)
  tab.click("No. {number}, lawn")
}
