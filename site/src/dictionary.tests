test "words are found, from the first to the last" {
  for word in ["aah", "at", "pirate", "colour", "color", "thunderstorm", "zymurgy"] {
    expect is_word(word)
  }
}

test "scraps, abbreviations and names aren't words" {
  for text in ["", " ", "a", "pirat", "piratex", "tea rip", "TEA", "mph", "xiv", "london", "zzzz"] {
    expect not is_word(text)
  }
}

test "the search finds every word in the list" {
  expect accepted_text.words().list().filter(word => not is_word(word)) == []
}

test "the lookup agrees with a plain set on the near misses of every word" {
  set_time_limit(120s)
  words = accepted_text.words().list()
  listed = Set.of(words.map(word => Text(word)))
  for at, word in words {
    next = words[(at + 1) % words.size]
    misses: List<Text> = [word[1..], word[..word.size - 1], "{word}s", "{word} ", "{word} {next}"]
    expect misses.filter(miss => is_word(miss) != listed.has(miss)) == []
  }
}

test "a word is found among spare letters, at just its size and with no letter used twice" {
  expect has_word_within("ahaxq", 3) and has_word_within("gmruyyzq", 7)
  expect not has_word_within("gmruyzq", 7) and not has_word_within("ahaxq", 4)
  expect not has_word_within("", 2)
}

test "every word is two or more plain letters" {
  for word in accepted_text.words() {
    expect word.size >= 2 and word.bytes.all(letter => letter is 'a'..='z')
  }
}

test "every familiar word is accepted" {
  expect familiar_words().filter(word => not is_word(word)) == []
}

// Words whose only ordinary use is as a slur. Most of them are in the list's source.
const slurs = """
  abo beaner chinaman chinamen coolie coon dago darkie darky faggot gook gyp honkie honky injun jap
  jewess kaffir kike kraut lesbo mongol mongoloid mulatto negress negro negroid nigga nigger
  octoroon paki paleface papist pikey polack poofter quadroon raghead redskin sambo schizo shemale
  sodomite spaz spic squaw wetback whitey wog wop yid
  """

// Each slur, and all that could be taken for its plural.
pub fn slur_forms() -> List<Text> {
  slurs.words().list().flat_map(slur => [Text(slur), "{slur}s", "{slur}es"])
    + ["niggaz", "pikies", "spazzes", "whities"]
}

test "no slur is accepted, and nor is its plural" {
  // These two only look like plurals.
  expect slur_forms().filter(form => is_word(form)) == ["japes", "spices"]
}

test "every slur is offensive, and so is its plural" {
  listed = offensive_words()
  expect slur_forms().filter(form => not listed.has(form)) == ["japes", "spices"]
}

test "the words that the owner has ruled offensive can still be typed" {
  for word in ["crippled", "penile", "poncy", "scrota", "vaginal"] {
    expect offensive_words().has(word) and is_word(word)
  }
}

test "a word that has a harmless sense too is accepted, and so is a crude one" {
  for word in ["chink", "chinks", "dyke", "retard", "squawk", "whore"] { expect is_word(word) }
}

// These are all in the list's source. They made dead ends look alive.
const jargon = """
  blammo bletch blivet blivets bloatware bogon bogosity boxen builtin copyleft crayola crayolas
  cruft crufted crufts crufty datatype dding delint delinted delinting diff diffed diffing diffs
  flamage foo foobar ftpers ftping gonk gonks grep grepped grepping greps grok grokked grokking
  groks groupware grue grues hackish hotlink hotlinks inced incing ioctl kluge kluged kluges lexer
  lexers linefeed lolcat lolcats macrology mailbomb mailbombs microcode munged munging mungs nagware
  neophilia newline newlines nonempty notwork notworks nybble nybbles overclock payware pessimal
  phreaking pwn pwned pwning pwns quine quines recompile refactor refactors regex regexp regexps
  scrog scrogs segfault segfaults smurf smurfs snarf snarfed snarfing snarfs stdio superuser
  sysadmin sysadmins sysop sysops tarball tarballs telnet wabbit wabbits waldo waldoes waldos
  wannabee wannabees warez wetware wetwares womble wombles xrefs xterm zorch
  """

const scraps = """
  abbrev abbrevs alt alts approx assoc cal cardiae colloq com contd deaves div equiv fer ibid illus
  imper imperf instr interj intrans jun mantoes min mun mus novene oecus oms phys piing poss pres
  prev prob reg reorg reorged reorging reorgs sades sci sens sises soc suppl transl treas vars vols
  zenned zens
  """

test "computer jargon and scraps aren't accepted, though everyday computer words are" {
  expect "{jargon} {scraps}".words().list().filter(word => is_word(word)) == []
  for word in "blog byte download email login modem pixel".words() { expect is_word(word) }
}

// An American spelling, and then the British one.
const spellings = """
  aging/ageing airfoil/aerofoil airplane/aeroplane aluminum/aluminium among/amongst anemia/anaemia
  anemic/anaemic appall/appal artifact/artefact balk/baulk balked/baulked balking/baulking
  behoove/behove caliper/calliper center/centre cesium/caesium checker/chequer checkered/chequered
  chili/chilli color/colour cozier/cosier cozies/cosies coziest/cosiest cozily/cosily
  coziness/cosiness cozy/cosy curb/kerb curbed/kerbed curbing/kerbing defense/defence dialed/dialled
  dialing/dialling diarrhea/diarrhoea distill/distil draft/draught drafted/draughted
  drafting/draughting drafty/draughty edema/oedema enthrall/enthral eon/aeon estrogen/oestrogen
  fecal/faecal feces/faeces fetal/foetal fetus/foetus fulfill/fulfil gram/gramme gray/grey
  inquire/enquire inquired/enquired inquiries/enquiries inquiring/enquiring inquiry/enquiry
  instill/instil jail/gaol jailed/gaoled jailer/gaoler jailing/gaoling judgment/judgement
  leaned/leant leaped/leapt learned/learnt leukemia/leukaemia livable/liveable lovable/loveable
  mold/mould movable/moveable mustache/moustache pajamas/pyjamas peddler/pedlar plow/plough
  plowed/ploughed plowing/ploughing plowman/ploughman plowmen/ploughmen pretense/pretence
  program/programme sizable/sizeable skeptic/sceptic skeptical/sceptical skillful/skilful
  spilled/spilt spoiled/spoilt sunburned/sunburnt tidbit/titbit tire/tyre unspoiled/unspoilt
  yogurt/yoghurt
  """

test "a word is accepted in its British spelling too, with the same endings" {
  var refused = List<Text>()
  for pair in spellings.words() {
    (american, some(british)) = pair.cut('/') else panic("{pair} isn't a pair")
    expect is_word(american)
    for ending in ["", "s", "es"] {
      if is_word("{american}{ending}") and not is_word("{british}{ending}") {
        refused.push("{british}{ending}")
      }
    }
  }

  expect refused == []
}

test "so are the British forms that no ending gives, even past nine letters" {
  for word in "cosied cosying draughtier furore furores onwards programmed programming".words() {
    expect is_word(word)
  }
}

test "no offensive word is familiar, so no river is made of one" {
  familiar = Set.of(familiar_words())
  expect offensive_words().has("chink") and offensive_words().has("whore")
  expect offensive_words().filter(word => familiar.has(word)) == []
}

test "the plural of an offensive word is listed too" {
  listed = offensive_words()
  plurals = listed.flat_map(word => ["{word}s", "{word}es"]).filter(word => is_word(word))

  // These only look like plurals.
  expect plurals.filter(word => not listed.has(word)) == ["assess", "crapes", "japes", "spices"]
}
