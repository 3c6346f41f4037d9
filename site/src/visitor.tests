// What page tests do to the page, and read back from it.
import test_tabs { BrowserTab, css }

pub fn counter(tab: BrowserTab) -> Text { tab.texts(css(".counter")).join("") }

pub fn attribute(tab: BrowserTab, selector: Str, name: Str) -> Text {
  tab.attribute(css(selector), name) else panic("the attribute is missing")
}

// Where the serval is in the field's picture, and which way it faces.
pub fn serval(tab: BrowserTab) -> Text { attribute(tab, ".serval", "transform") }
