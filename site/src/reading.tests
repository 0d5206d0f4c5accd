// Helpers that read the page back.
import test_tabs { BrowserTab, css }

// Returns what each pool's tiles show, upstream first.
pub fn words_shown(tab: BrowserTab) -> List<Text> {
  List.filled_by(tab.count(css(".pool")), at => tab.texts(css("#pool-{at} .tile")).join(""))
}

pub fn advice_shown(tab: BrowserTab) -> Text { tab.texts(css("#advice")).join("") }
