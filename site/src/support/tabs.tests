// What the page's tests share: addresses, ways to open them, and words that several expect.
import test_tabs { BrowserTab, open_blank_tab }
import ./lives { home_life, sample_life, with_two_mends }

pub const home_address = "/?life={home_life}"
pub const sample_address = "/?life={sample_life}"
pub const mended_address = rewoven_address(with_two_mends)

// A window's width and height, in pixels.
pub const phone = (390, 800)

// The address of the home life, once it's been rewoven to these letters.
pub fn rewoven_address(letters: Str) -> Text { "{home_address}&then={letters}" }

// With motion reduced, the loom shows each change at once.
pub fn open_calm(address: Str, size: (Int, Int)? = none) -> BrowserTab {
  tab = open_blank_tab()
  tab.set_reduced_motion(true)
  if size is some((width, height)) { tab.resize(width, height) }
  tab.visit(address)
  tab
}

// The notice after a press that undid some mends, such as "2 mends".
pub fn undid(mends: Str) -> Text {
  "That undid {mends}. Your browser’s Back button brings the last carpet back."
}
