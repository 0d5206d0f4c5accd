import ./helpers { river_of }

test "capitals are fixed, and a dash is a sandbar" {
  expect river_of("taper-i(TEA rip)").pools == [
    Pool { answer: "tea", is_fixed: true },
    Pool { answer: "rip" },
    Pool { answer: "taper", meeting: Meeting { left: 0, right: 1, sandbar: "i" } },
  ]
}

test "a river is written as it was read" {
  for text in ["pirate(TEA RIP)", "taper-i(TEA rip)", "OPERATION-s(pirate(TEA rip) soon)"] {
    expect write(river_of(text)) == text
  }
}

test "text that isn't a true river is refused" {
  for text in [
    "",
    "pirate(tea rip",
    "pirate(tea rip) sea",
    "pirate(tea)",
    "pirate(tea rip sea)",
    "parrot(tea rip)",
    "pirate(tea-s rip)",
    "pirate(tea (rip))",
    "a(".repeat(100_000),
  ] {
    expect read(text) is none
  }
}

test "whatever one changed letter does to a river, it's refused or reads back" (at: u8, byte: u8) {
  var bytes = Text("OPERATION-s(pirate(TEA rip) soon)").into_bytes()
  bytes[Int(at) % bytes.size] = byte
  if read(bytes.utf8_lossy()) is some(river) { expect read(write(river)) == river }
}
