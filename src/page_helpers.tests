// What scenes read from a page, and press on it.
import test_tabs { BrowserTab, css }

pub fn crew(tab: BrowserTab, leader: Str) -> List<Text> {
  tab.texts(css("[aria-label=\"{leader}'s crew\"] li strong"))
}

// The heading and the sentences on the viewer's own cards.
pub fn instruction(tab: BrowserTab) -> List<Text> { tab.texts(css(".ticket h2, .ticket p")) }

pub fn is_green(tab: BrowserTab) -> Bool { has_one(tab.count(css(".ticket.go"))) }

// Whether the page says that it may be out of date.
pub fn is_warned(tab: BrowserTab) -> Bool { has_one(tab.count(css(".connection-warning"))) }

fn has_one(count: Int) -> Bool {
  expect count <= 1
  count == 1
}

pub fn tools_down(tab: BrowserTab) -> List<Text> { tab.texts(css(".tools-down strong")) }

// Each name in a preview, and then what would become of them.
pub fn handovers(tab: BrowserTab) -> List<Text> { tab.texts(css(".handovers :is(strong, .badge)")) }

pub fn request_tool(tab: BrowserTab, tool: Str) {
  tab.click(css(".tool-picker strong", text: tool))
}

pub fn choose_area(tab: BrowserTab, area: Str) {
  tab.click(css(".area-choices strong", text: area))
}
