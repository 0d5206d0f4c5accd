import test_tabs { BrowserTab, css, open_tab }
import ./playing { press_each, solve_picnic_forks }
import ./reading { advice_shown, is_selected, selected_pool, words_shown }

with test_tabs

test "a river can be finished from the keyboard, without a click" {
  tab = open_tab("/?river=11")
  press_each(tab, "t o e enter t o w e l enter e l m enter m a r i n e")
  expect advice_shown(tab) == "The river has reached the sea!"
}

test "the arrows follow the streams, and Escape empties a pool" {
  tab = open_tab("/?river=11")
  press_each(tab, "t o x backspace down t o w right e l down m a escape up a")
  expect words_shown(tab) == ["OWL", "TO", "TOW", "ELA", "RAIN", "", "WATERMELON"]
}

test "typing goes on in the selected pool after a button is pressed" {
  tab = open_tab("/?river=11")
  tab.press("t")
  tab.click("Shuffle")
  press_each(tab, "ctrl+a 7 o")
  expect words_shown(tab)[1] == "TO" and tab.is_focused("Spring 2")
  tab.click("Shuffle")
  tab.press("backspace")
  expect words_shown(tab)[1] == "T"
}

test "no key changes a fixed word" {
  tab = open_tab("/?river=11")
  tab.click("Spring 1")
  press_each(tab, "backspace escape x")
  tab.click(css("h1"))
  press_each(tab, "backspace")
  expect words_shown(tab)[0] == "OWL"
}

fn tab_to(tab: BrowserTab, label: Str, key: Str = "tab") {
  for _ in 0..30 {
    if not tab.is_focused(label) { tab.press(key) }
  }

  expect tab.is_focused(label)
}

test "a hint can be had for a chosen pool without a mouse" {
  tab = open_tab("/?river=11")
  press_each(tab, "right right")
  expect tab.is_focused("Spring 3")
  tab_to(tab, "Hint")
  tab.press("enter")
  expect words_shown(tab) == ["OWL", "", "", "E", "RAIN", "", "WATERMELON"]
}

test "from any pool, Tab reaches the dock and the heading with that pool still selected" {
  set_time_limit(120s)
  tab = open_tab("/?river=11")
  at = each(0..7)
  tab.click(css("#field-{at}"))
  in_dock = if tab.is_visible("Shuffle") { ["Shuffle", "Hint"][..] } else { ["Hint"][..] }
  for (label, key) in in_dock.map(it => (it, "tab")) + [("Rivers", "shift+tab")] {
    tab_to(tab, label, key: key)
    expect tab.count(css("#pool-{at}.selected")) == 1
  }

  tab_to(tab, css("#field-{at}"))
}

test "a stray Escape leaves a finished river as it is" {
  tab = open_tab("/?river=1")
  tab.type("Junction 1", "pirate")
  tab.click("Share this river")
  tab.press("escape")
  expect words_shown(tab) == ["TEA", "RIP", "PIRATE"]
}

test "an Escape that's held to close a dialog doesn't go on to empty a pool" {
  tab = open_tab("/?river=1")
  tab.type("Junction 1", "pira")
  tab.click("How to play")
  tab.key_down("escape")
  expect not tab.is_visible("Pull the plug")
  tab.key_repeat("escape")
  tab.key_up("escape")
  expect words_shown(tab) == ["TEA", "RIP", "PIRA"]
}

test "a key changes only a pool that has the ring, whether or not the river is finished" {
  set_time_limit(120s)
  tab = open_tab("/?river=3")
  tab.type("Spring 1", "mad")
  tab.type("Spring 2", each("wo", "woe"))
  match each(0..3) {
    0 => tab.reload()
    1 => tab.click("Share this river")
    else => tab.click("Spring 1")
  }

  before = words_shown(tab)
  ringed = List.filled_by(
    before.size,
    at => tab.count(css("#pool-{at}.selected")) == 1 or tab.is_focused(css("#field-{at}")),
  )
  tab.press(each("escape", "backspace", "delete", "e", "enter", "left"))
  for at, word in words_shown(tab) { expect ringed[at] or word == before[at] }
}

test "Enter goes to the next pool after a click on Check" {
  tab = open_tab("/?river=11")
  press_each(tab, "t o e")
  tab.click("Check")
  press_each(tab, "enter t o w e l")
  expect words_shown(tab)[..3] == ["OWL", "TOE", "TOWEL"]
}

test "Enter goes to the next pool after a word is clicked in from the tray, with either E" {
  tab = open_tab("/?river=11")
  for letter in ["T", "O"] { tab.click(css(".letter", text: letter)) }
  tab.click(css(".letter:nth-child({each(1, 2)})"))
  tab.press("enter")
  expect words_shown(tab)[1] == "TOE" and is_selected(tab, "Junction 1")
}

test "Enter goes to the next pool as soon as the page loads" {
  tab = open_tab("/?river=11")
  tab.press("enter")
  expect is_selected(tab, "Junction 1")
}

test "Enter on Hint, when Tab has reached it, gives one hint" {
  tab = open_tab("/?river=11")
  press_each(tab, "t o e")
  tab_to(tab, "Hint")
  tab.press("enter")
  expect words_shown(tab).join("").size == "owltoerainwatermelon".size + 1
  expect tab.is_focused("Hint")
}

// These all leave the focus somewhere other than in a pool.
type Detour = reload | scenery | dock | check | take_back | start_over | letter(Int) | next_river

const detours: List<Detour> = [:reload, :scenery, :dock, :check, :take_back, :start_over]
  + [:letter(1), :letter(2), :letter(3), :next_river]

fn take_detour(tab: BrowserTab, detour: Detour) {
  tab.type("Spring 2", "t")
  match detour {
    :reload => tab.reload()
    :scenery => tab.click(css("h1"))
    :dock => tab.click(css("#advice"))
    :check => {
      tab.type("Spring 3", "met")
      tab.click("Check")
    }
    :take_back => tab.click("Take back a letter")
    :start_over => tab.click("Start over")
    :letter(place) => {
      tab.click("Shuffle")
      tab.click(css(".letter:nth-child({place} of :enabled)"))
    }
    :next_river => {
      solve_picnic_forks(tab)
      tab.click("Next river")
    }
  }
}

test "wherever the mouse has left the focus, Enter does what it does in the pool" {
  set_time_limit(120s)
  detour = detours[each(0..detours.size)]
  (tab, in_pool) = (open_tab("/?river=11"), open_tab("/?river=11", browser: "another"))
  for either in [tab, in_pool] { take_detour(either, detour) }
  before = selected_pool(tab)
  in_pool.focus(before)
  for either in [tab, in_pool] { either.press("enter") }
  expect selected_pool(tab) == selected_pool(in_pool) and selected_pool(tab) != before
  expect words_shown(tab) == words_shown(in_pool)
}

test "Enter presses any of the dock's buttons that Tab has reached, and holding it does no more" {
  set_time_limit(120s)
  (typed, button, word) = each(
    ("te", css(".letter", text: "O"), "TEO"),
    ("to", "Take back a letter", "T"),
    ("to", "Shuffle", "TO"),
    ("toe", "Check", "TOE"),
    ("to", "Start over", ""),
  )

  tab = open_tab("/?river=11")
  tab.type("Spring 2", typed)
  tab_to(tab, button)
  before = tab.screen()
  tab.key_down("enter")
  expect tab.screen() != before and words_shown(tab)[1] == word
  tab.key_repeat("enter")
  tab.key_up("enter")
  expect selected_pool(tab) == "Spring 2"
}

test "in a dialog, Enter never moves the selection" {
  set_time_limit(120s)
  tab = open_tab("/?river=11")
  tab.press("t")
  tab.click("Start over")
  tab.click(each("How to play", "Rivers"))
  match each(0..4) {
    0 => {}
    1 => tab.click(css("dialog h2"))
    2 => tab.click("Undo")
    else => tab.click("Dismiss")
  }

  tab.press("enter")
  expect tab.count(css("#pool-1.selected")) == 1
}

test "one Enter too many on Hint leaves the river finished too" {
  tab = open_tab("/?river=1")
  tab.type("Junction 1", "pirat")
  tab.press_in("Hint", "enter")
  tab.press("enter")
  expect tab.address() == "/?river=1" and words_shown(tab) == ["TEA", "RIP", "PIRATE"]
  expect tab.is_focused("Next river")
}

test "keys pressed while the help is open don't reach the river" {
  tab = open_tab("/")
  tab.click("How to play")
  tab.press("p")
  tab.click("Pull the plug")
  tab.press("t")
  expect tab.value("Junction 1") == "t"
}

test "Up stops at a spring and Down at the mouth, while Left and Right go round" {
  tab = open_tab("/?river=11")
  tab.click("Spring 1")
  for (key, pool) in [
    ("up", "Spring 1"), ("left", "Junction 3"), ("down", "Junction 3"), ("up", "Junction 1"),
    ("up", "Spring 1"), ("left", "Junction 3"), ("right", "Spring 1"),
  ] {
    tab.press(key)
    expect selected_pool(tab) == pool
  }
}

test "Home leaves the caret at the end of the word" {
  tab = open_tab("/?river=1")
  press_each(tab, "p i r home a t e")
  expect words_shown(tab)[2] == "PIRATE" and advice_shown(tab) == "The river has reached the sea!"
}

test "Enter presses a clicked button again while it has the focus" {
  tab = open_tab("/?river=1")
  tab.click("Hint")
  tab.press("enter")
  expect words_shown(tab)[2] == "PI"
  tab.visit("/?river=11")
  press_each(tab, "t o e")
  tab.click("Take back a letter")
  tab.press("enter")
  expect words_shown(tab)[1] == "T" and is_selected(tab, "Spring 2")
}
