// What the page tests share.
import test_tabs { BrowserTab, css }

// The name under each portrait, in the order of the titles.
pub fn winners(tab: BrowserTab) -> List<Text> { tab.texts(css(".award .name")) }
