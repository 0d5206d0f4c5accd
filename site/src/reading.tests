// Helpers that read the page back.
import test_tabs { BrowserTab, css }

// Returns what each pool's tiles show, upstream first.
pub fn words_shown(tab: BrowserTab) -> List<Text> {
  List.filled_by(tab.count(css(".pool")), at => tab.texts(css("#pool-{at} .tile")).join(""))
}

pub fn advice_shown(tab: BrowserTab) -> Text { tab.texts(css("#advice")).join("") }

pub fn other_words_shown(tab: BrowserTab) -> Text { tab.texts(css("#other-words")).join("") }

// Returns each pool's mark as a screen reader has it, upstream first, with a dash for none.
pub fn marks_shown(tab: BrowserTab) -> Text {
  List
    .filled_by(tab.count(css(".pool")), at => {
      said = tab.texts(css("#signs-{at} .mark .sr-only")).join("")
      if said.is_empty() { "-" } else { said.replace("Marked: ", "").replace(".", "") }
    })
    .join(", ")
}

pub fn tray_shown(tab: BrowserTab) -> Text { tab.texts(css(".letter")).join("") }

// Returns those of the selected pool, newest first.
pub fn dead_ends_shown(tab: BrowserTab) -> List<Text> { tab.texts(css("#dead-ends s")) }

pub fn selected_pool(tab: BrowserTab) -> Text { tab.name_of(css(".selected input")) }

pub fn is_selected(tab: BrowserTab, pool: Str) -> Bool {
  tab.count(css(".selected [aria-label='{pool}']")) == 1
}
