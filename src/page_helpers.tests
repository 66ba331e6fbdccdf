// What scenes read from a page, and press on it.
import test_tabs { BrowserTab, css }

pub fn crew(tab: BrowserTab, leader: Str) -> List<Text> {
  tab.texts(css("[aria-label=\"{leader}'s crew\"] li strong"))
}

// The heading and the sentences on the viewer's own cards.
pub fn instruction(tab: BrowserTab) -> List<Text> { tab.texts(css(".ticket h2, .ticket p")) }

pub fn choose_area(tab: BrowserTab, area: Str) {
  tab.click(css(".area-choices strong", text: area))
}
