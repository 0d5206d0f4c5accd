// Helpers that read the page back.
import test_tabs { BrowserTab, css }

// Returns what each pool's tiles show, upstream first.
pub fn words_shown(tab: BrowserTab) -> List<Text> {
  List.filled_by(tab.count(css(".pool")), at => tab.texts(css("#pool-{at} .tile")).join(""))
}

pub fn advice_shown(tab: BrowserTab) -> Text { tab.texts(css("#advice")).join("") }

pub fn other_words_shown(tab: BrowserTab) -> Text { tab.texts(css("#other-words")).join("") }

// Returns each pool's mark as a screen reader has it, upstream first, with a dash for none.
pub fn marks_shown(tab: BrowserTab) -> Text {
  List
    .filled_by(tab.count(css(".pool")), at => {
      said = tab.texts(css("#signs-{at} .mark .sr-only")).join("")
      if said.is_empty() { "-" } else { said.replace("Marked: ", "").replace(".", "") }
    })
    .join(", ")
}
