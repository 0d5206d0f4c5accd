// What players already have: the rivers that they've been given, their links and their saved words.
// Progress is filed under each river's notation, so a change that fails here would lose some of it.
// Undo such a change, or have it apply only to new rivers. Don't just update the answers.
import codec
import sha256
import test_tabs { css, open_blank_tab, open_tab }
import time { Date }
import ./atlas
import ./dictionary
import ./notation
import ./reading { words_shown }
import ./trip { Trip, from_query }

fn river_on(day: Str) -> Text {
  notation.write((from_query(none, day, none) else panic("{day} isn't a date")).river())
}

test river_on {
  "2027-01-08" => "PERSPIRATION(repair-o(RIPE oar) piston(sin TOP))"
  "2027-01-09" => "LEADERSHIP-i(HAIL preside-r(spire-t(SET rip) red))"
  "2027-12-31" => "IMPROVEMENT(PERMIT(met rip) venom-e(ME oven))"
  "2028-02-29" => "NORTHEASTERN-l(shorten-t(horn TEST) antler(RAN let))"
  "2100-10-10" => "DEMONSTRATE-t(STATEMENT(meant-e(ATE men) test) rod)"
  "0000-01-01" => "ACCELERATOR(cola terrace-a(EAR cater-u(RAT cue)))"
  "9999-12-31" => "CERTIFICATE(attic(it act) FIERCE-t(ice FRET))"
}

fn fingerprint(lines: [Text]) -> Text { codec.hex(sha256.sha256(lines.join("\n"))[..8]) }

test "every day of 2027 keeps its river, and no two of them share one" {
  set_time_limit(180s)
  first = Date.of(2027, 1, 1) else panic("it's a date")
  rivers = List.filled_by(365, day => river_on("{first.plus_days(day) else panic("it's a date")}"))
  expect fingerprint(rivers) == "fd307ce5bfbbd6b8"
  expect Set.of(rivers).size == 365
}

// Any word that's added, removed or moved may change the river of some day in another year.
test "the familiar words, which every day's river is drawn from, are the same and in order" {
  expect fingerprint(dictionary.familiar_words()) == "ab933d78c7dd4952"
}

// A saved dead end is believed. Removing words leaves it true, so then just update this. But a word
// that's added may bring one to life, so then the saved lists have to be dropped or checked again.
test "the accepted words, by which the saved dead ends were judged, are the same" {
  expect fingerprint(dictionary.accepted_words()) == "4bdc49881bb80350"
}

test "the atlas keeps its sixteen rivers, under the same numbers" {
  expect fingerprint(atlas.entries[..16].map(entry => notation.write(entry.river)))
    == "ff3f2d6f5c9532aa"
}

// The clock starts at 09:00 UTC on 1 March 2027, when it's still February in Hawaii.
test "today's river goes by the player's own date, and its link opens it anywhere" with test_tabs {
  (tokyo, hawaii) = (open_blank_tab(), open_blank_tab(browser: "far away"))
  for (tab, zone) in [(tokyo, "Asia/Tokyo"), (hawaii, "Pacific/Honolulu")] {
    tab.set_time_zone(zone)
    tab.visit("/")
    tab.click("Rivers")
    tab.click(css(".beyond .river"))
  }

  expect tokyo.address() == "/?day=2027-03-01" and hawaii.address() == "/?day=2027-02-28"
  expect words_shown(tokyo) == ["", "", "THE", "", "THREATEN", "", "ALTOGETHER"]
  expect words_shown(hawaii) == ["ROW", "", "", "", "DOG", "", "UNDERGROWTH"]
  hawaii.visit(tokyo.address())
  expect words_shown(hawaii) == words_shown(tokyo)
}

const first_logbook = """
  \{"rivers":\{
    "pirate(TEA RIP)":\{"words":["tea","rip","pirate"],"hints":2,"has_reached_sea":true},
    "taper-i(TEA rip)":\{"words":["tea","ri",""],"hints":0,"has_reached_sea":false},
    "PERSPIRATION(repair-o(RIPE oar) piston(sin TOP))":
      \{"words":["ripe","oar","","in","top","","perspiration"],"hints":0,"has_reached_sea":false}
  }}
  """

test "words that the first version saved come back, by atlas, day and link" with test_tabs {
  tab = open_tab("/")
  tab.store(:local, "logbook", first_logbook)
  tab.reload()
  expect tab.texts(css("h2")) == ["2. Gutter Beck"]
  tab.visit("/?river=1")
  expect tab.texts(css("#score")) == ["1 word, with 2 hints."]
  tab.visit("/?day=2027-01-08")
  expect words_shown(tab) == ["RIPE", "OAR", "", "IN", "TOP", "", "PERSPIRATION"]
  tab.visit("/?map=dGFwZXItaShURUEgcmlwKQ")
  expect words_shown(tab) == ["TEA", "RI", ""]
}

const logbook_with_a_slur = """
  \{"rivers":\{"coastline(SILT ocean-t(CAT one))":
    \{"words":["silt","cat","one","squaw",""],"hints":0,"has_reached_sea":true}}}
  """

test "a saved word that's been removed is dry, and its river keeps its mark" with test_tabs {
  tab = open_tab("/?river=15")
  tab.store(:local, "logbook", logbook_with_a_slur)
  tab.reload()
  expect words_shown(tab) == ["SILT", "CAT", "ONE", "SQUAW", ""]
  expect tab.count(css("#pool-3.unknown")) == 1 and tab.count(css(".wet")) == 3
  tab.click("Rivers")
  expect tab.texts(css("#tally")) == ["1 of 16 at the sea"]
}

test "a link that needs a word that's been removed is a bad link" with test_tabs {
  tab = open_tab("/?map={codec.base64_url("redskin(RED SKIN)")}")
  expect tab.has_text(css("header"), "That link doesn’t lead to a river")
  tab.visit("/?map={codec.base64_url("kindred(RED KIND)")}")
  expect words_shown(tab) == ["RED", "KIND", ""]
}
