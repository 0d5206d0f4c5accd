import json
import random
import test_tabs { BrowserTab, css, open_tab, role }
import ./atlas
import ./helpers { river_of }
import ./logbook { Progress }
import ./playing { store_finished, type_answers }
import ./reading { advice_shown, words_shown }

with test_tabs

test "the page opens at the first unfinished river, and stays there when it's finished" {
  tab = open_tab("/")
  expect tab.texts(css("h2")) == ["1. Plughole Brook"] and words_shown(tab) == ["TEA", "RIP", ""]
  tab.type("Junction 1", "pirate")
  expect advice_shown(tab) == "The river has reached the sea!"
  tab.reload()
  expect tab.texts(css("h2")) == ["2. Gutter Beck"]
}

test "words outlast a reload, and a visit to another river" {
  tab = open_tab("/?river=3")
  tab.type("Spring 2", "ow")
  tab.visit("/?river=2")
  expect words_shown(tab) == ["TAP", "", "SEAPORT"]
  tab.visit("/?river=3")
  tab.reload()
  expect words_shown(tab) == ["", "OW", "MEADOW"]
}

test "two tabs on one river keep each other's words" {
  (first, second) = (open_tab("/?river=3"), open_tab("/?river=3"))
  first.type("Spring 1", "mad")
  second.type("Spring 2", "woe")
  expect words_shown(first) == ["MAD", "WOE", "MEADOW"]
  expect advice_shown(second) == "The river has reached the sea!"
}

// The second and third differ only in a fixed word.
table Place | address: Str                 | written: Str {
  gutter    | "/?river=2"                  | "SEAPORT(TAP rose)"
  plughole  | "/?river=1"                  | "pirate(TEA RIP)"
  linked    | "/?map=cGlyYXRlKFRFQSByaXAp" | "pirate(TEA rip)"
}

type Move = visit(Place) | solve | mistype | check | hint | start_over | reload

const moves: List<Move> = Place.all.map(place => Move.visit(place))
  + [:solve, :mistype, :check, :check, :hint, :hint, :start_over, :reload]

fn saved_progress(tab: BrowserTab, written: Str) -> Progress {
  text = tab.stored(:local, "logbook") else return Progress {}
  (json.try_decode<Logbook>(text) else panic("it's unreadable")).progress(river_of(written))
}

fn make_move(tab: BrowserTab, place: Place, move: Move) {
  match move {
    :visit(_) => tab.visit(place.address)
    :solve => type_answers(tab, river_of(place.written))
    :mistype => tab.type(css(if place == :gutter { "#field-1" } else { "#field-2" }), "moon")
    :check => if tab.is_visible("Check") and tab.is_enabled("Check") { tab.click("Check") }
    :hint => if tab.is_visible("Hint") { tab.click("Hint") }
    :start_over => if not tab.is_disabled("Start over") { tab.click("Start over") }
    :reload => tab.reload()
  }
}

test "in two tabs, a move changes only its own river, and only the sea finishes one" {
  set_time_limit(180s)
  var rng = random.new(each(0..8)), places = [Place.plughole, :linked]
  tabs = [open_tab(places[0].address), open_tab(places[1].address)]
  for _ in 0..30 {
    (side, move) = (rng.below(2), moves[rng.below(moves.size)])
    tab = tabs[side]
    before = Place.all.map(place => saved_progress(tab, place.written))
    if move is :visit(place) { places[side] = place }
    here = places[side]
    make_move(tab, here, move)
    is_at_sea = advice_shown(tab) == "The river has reached the sea!"
    if move == :solve { expect is_at_sea }
    for place in Place.all {
      (was, now) = (before[Int(place)], saved_progress(tab, place.written))
      if place != here or move is :visit(_) | :reload { expect now == was }
      if move == :check { expect now.words == was.words and now.hints == was.hints }
      expect now.has_reached_sea == (was.has_reached_sea or (place == here and is_at_sea))
    }
  }
}

test "undoing a fresh start from another river puts the words back where they were" {
  tab = open_tab("/?river=3")
  tab.type("Spring 1", "woe")
  tab.click("Start over")
  tab.click("Rivers")
  tab.click("2. Gutter Beck")
  tab.type("Spring 2", "ro")
  tab.click("Undo")
  expect words_shown(tab) == ["TAP", "RO", "SEAPORT"]
  tab.back()
  expect words_shown(tab) == ["WOE", "", "MEADOW"]
}

test "the game can be played when nothing can be saved" {
  tab = open_tab("/?river=3")
  tab.set_storage_full(true)
  tab.type("Spring 1", "mad")
  tab.type("Spring 2", "woe")
  expect advice_shown(tab) == "The river has reached the sea!"
}

test "a broken link says so, and offers a river anyway" {
  tab = open_tab("/?map=nonsense")
  expect tab.has_text(role(:alert), "That link doesn’t lead to a river")
  expect words_shown(tab) == ["TEA", "RIP", ""]
  tab.visit("/?river=1")
  expect not tab.has_text(css("header"), "That link")
}

test "undoing a fresh start keeps what's been typed since, in this tab or another" {
  (tab, other) = (open_tab("/?river=11"), open_tab("/?river=11"))
  tab.type("Spring 2", "toe")
  tab.click("Start over")
  tab.type("Spring 3", "elm")
  other.type("Junction 2", "marine")
  tab.click("Undo")
  expect words_shown(tab) == ["OWL", "TOE", "", "ELM", "RAIN", "MARINE", "WATERMELON"]
}

test "starting over in a second river leaves the first one's Undo" {
  tab = open_tab("/?river=2")
  tab.type("Spring 2", "ros")
  tab.click("Rivers")
  tab.click("3. Two Springs")
  tab.type("Spring 1", "woe")
  tab.click("Start over")
  tab.back()
  tab.click("Start over")
  expect tab.count(role(:button, "Undo")) == 2
}

test "every fresh start can be undone, and an Undo only ever adds to what's there" {
  set_time_limit(180s)
  var rng = random.new(each(0..6)), drained = List<(List<Text>, Int)>()
  (tab, other) = (open_tab("/?river=3"), open_tab("/?river=3"))
  meadow = "MEADOW(dam owe)"
  for _ in 0..30 {
    (words, hints) = (words_shown(tab), saved_progress(tab, meadow).hints)
    was_finished = saved_progress(tab, meadow).has_reached_sea
    match rng.below(6) {
      0 if not tab.is_disabled("Start over") => {
        tab.click("Start over")
        drained.push((words, hints))
      }
      1 | 2 => {
        (earlier, earlier_hints) = drained.pop() else continue
        tab.press("f8")
        expect tab.is_focused(css(".toasts :focus", text: "Undo"))
        tab.press("enter")
        for at, word in words_shown(tab) {
          expect word == if earlier[at].starts_with(words[at]) { earlier[at] } else { words[at] }
        }

        is_at_sea = advice_shown(tab) == "The river has reached the sea!"
        expect saved_progress(tab, meadow).has_reached_sea == (was_finished or is_at_sea)
        expect saved_progress(tab, meadow).hints == earlier_hints + hints
      }
      3 => if other.is_visible("Hint") { other.click("Hint") }
      else => {
        typist = if rng.chance(0.5) { tab } else { other }
        typist.type("Spring {rng.between(1, 2)}", ["mad", "woe", "wo", ""][rng.below(4)])
      }
    }
  }
}

test "starting over can be undone" {
  tab = open_tab("/?river=3")
  expect tab.is_disabled("Start over")
  tab.type("Spring 1", "woe")
  tab.click("Hint")
  tab.click("Start over")
  expect words_shown(tab) == ["", "", "MEADOW"]
  tab.click("Undo")
  expect words_shown(tab) == ["WOE", "D", "MEADOW"]
  tab.type("Spring 2", "dam")
  expect tab.texts(css("#score")) == ["2 words, with 1 hint."]
}

test "the end of a river leads to the next one that's unfinished" {
  tab = open_tab("/?river=4")
  tab.type("Junction 1", "master")
  tab.visit("/?river=3")
  tab.type("Spring 1", "mow")
  tab.type("Spring 2", "dae")
  expect not tab.is_visible("Next river")
  tab.type("Spring 1", "woe")
  tab.type("Spring 2", "dam")
  expect tab.texts(css("#score")) == ["2 words, and no hints."]
  tab.press("enter")
  tab.press("enter")
  expect tab.texts(css("h2")) == ["5. Teapot Rill"]
  tab.press("s")
  expect words_shown(tab) == ["PAN", "RED", "S", "", "SANDPIPER"]
}

test "after the last unfinished river of the atlas comes an uncharted one" {
  tab = open_tab("/")
  store_finished(tab, atlas.entries[1..])
  tab.visit("/?river=16")
  tab.click("Next river")
  expect tab.address() == "/?river=1"
  tab.type("Junction 1", "pirate")
  tab.click("Next river")
  expect tab.address().starts_with("/?map=") and words_shown(tab).size == 7
}

test "Undo skips a pool where a hint has put a letter, unless that starts the old word" {
  (word, after_undo) = each(("woe", "D"), ("dam", "DAM"))
  tab = open_tab("/?river=3")
  tab.type("Spring 1", word)
  for button in ["Start over", "Hint"] { tab.click(button) }
  expect words_shown(tab)[0] == "D"
  tab.click("Undo")
  expect words_shown(tab)[0] == after_undo
}

test "in an address, a river's number outranks a day, even if it's a bad one" {
  tab = open_tab("/?day=2027-01-10&river=3")
  expect tab.texts(css("h2")) == ["3. Two Springs"] and tab.count(css("header [role=alert]")) == 0
  tab.visit("/?day=2027-01-10&river=99")
  expect tab.texts(css("h2")) == ["1. Plughole Brook"]
  expect tab.has_text(css("header [role=alert]"), "That link doesn’t lead to a river")
}
