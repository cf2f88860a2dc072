fn typos(a: Str, b: Str, limit: Int) -> Int? { typos_between(Spelling(a), Spelling(b), limit) }

test "each kind of typo counts once" {
  for slip in ["nurs", "nursse", "nerse", "nusre", "nursé"] { expect typos(slip, "nurse", 2) == 1 }
  expect typos("nurse", "nurse", 0) == 0
  expect typos("elektrican", "electrician", 2) == 2
  expect typos("elektrican", "electrician", 1) is none
}

test "longer spellings are forgiven more, and numbers nothing" {
  expect ["ceo", "cook", "teacher", "engineer"].map(s => Spelling(s).allowance(3)) == [0, 1, 1, 2]
  expect Spelling("physiotherapist").allowance(2) == 2
  expect Spelling("grade 3 teacher").allowance(2) == 0
}

fn near(placed: Str, known: Str, max_typos: Size) -> Int? {
  typos_if_near(Spelling(placed), Spelling(known), max_typos)
}

test "a word's allowance is that of the word being placed" {
  expect near("cart driver", "car driver", 2) == 1
  expect near("car driver", "cart driver", 2) is none
  expect near("thé seller", "the seller", 2) is none
}

test "one number isn't a slip for another in any script" {
  expect near("小学校４年担任", "小学校３年担任", 2) is none
  expect near("٢٠١٩", "٢٠١٨", 2) is none
}

test "the limit is for the whole phrase" {
  expect near("ofice manger", "office manager", 2) == 2
  expect near("ofice manger", "office manager", 1) is none
}

test "a space counts as a typo, and changes the words only if nothing else differs" {
  expect near("bus driver", "busdriver", 2) == 1
  expect near("bu sdriver", "bus driver", 2) == 1
  expect near("busdrivr", "bus driver", 2) is none
  expect near("r n", "rn", 2) is none
}

test "a moved space doesn't carry a word past the limit" {
  (placed, known) = ("occupational alphysiotherapist", "occupationalxal hysiotherapist")
  expect typos(placed, known, 2) == 2
  expect near(placed, known, 2) is none
}

// The definition, with no table and no shortcuts.
fn slow_distance(a: [u8], b: [u8]) -> Int {
  if a.is_empty() or b.is_empty() { return a.size + b.size }
  change = slow_distance(a[1..], b[1..]) + (if a[0] == b[0] { 0 } else { 1 })
  best = min(change, min(slow_distance(a[1..], b), slow_distance(a, b[1..])) + 1)
  is_swap = a.size > 1 and b.size > 1 and a[0] == b[1] and a[1] == b[0]
  if is_swap { min(best, slow_distance(a[2..], b[2..]) + 1) } else { best }
}

// Words of few letters are often near each other.
type Letter = a | b | c | d
type Word = List<Letter> where it.size <= 6

test "the distance matches its definition" (first: Word, second: Word) {
  (a, b) = (first.map(letter => letter.name).join(""), second.map(letter => letter.name).join(""))
  distance = slow_distance(a, b)
  for limit in 0..=3 {
    expect typos(a, b, limit) == (if distance <= limit { some(distance) } else { none })
  }
}
