fn spring(answer: Str) -> Pool { Pool { answer } }

fn junction(answer: Str, left: Size, right: Size, sandbar: Str = "") -> Pool {
  Pool { answer, meeting: Meeting { left, right, sandbar } }
}

test "a real word split into real words is a river" {
  river = River.of([spring("tea"), spring("rip"), junction("pirate", 0, 1)]) else panic("refused")
  expect river.mouth() == 2 and river.spring_count() == 2
  expect [river.below(0), river.below(1), river.below(2)] == [some(2), some(2), none]
}

test "a sandbar has to account for the letter that's lost" {
  expect River.of([spring("tea"), spring("rip"), junction("taper", 0, 1, sandbar: "i")]) is not none
  expect River.of([spring("tea"), spring("rip"), junction("taper", 0, 1, sandbar: "e")]) is none
  expect River.of([spring("tea"), spring("rip"), junction("taper", 0, 1)]) is none
  expect River.of([spring("tea"), spring("rip"), junction("part", 0, 1, sandbar: "ei")]) is none
}

test "every answer has to be a word" {
  expect River.of([spring("eat"), spring("pri"), junction("pirate", 0, 1)]) is none
  expect River.of([spring("tea"), spring("rip"), junction("tearip", 0, 1)]) is none
}

test "the pools have to make one tree" {
  expect River.of([]) is none
  expect River.of([spring("tea"), spring("rip")]) is none
  expect River.of([spring("tar"), junction("tartar", 0, 0)]) is none
  expect River.of([spring("tea"), junction("pirate", 0, 2), spring("rip")]) is none
  expect River.of([spring("sea"), spring("tea"), spring("rip"), junction("pirate", 1, 2)]) is none
}
