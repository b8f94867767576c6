// Ways to read the parts that several screens draw.
import test_tabs { BrowserTab, css }

// The heading and the sentence in an outlook's panel. A worker's says whether their machine is
// coming back, and a request's says whether it's worth fixing.
pub fn outlook_lines(tab: BrowserTab) -> List<Text> { tab.texts(css(".outlook > *")) }

// The width of one part of a bar, such as "40%".
pub fn width(tab: BrowserTab, selector: Str) -> Text {
  (tab.attribute(css(selector), "style") else "").replace("width:", "").replace(";", "").trim()
}
