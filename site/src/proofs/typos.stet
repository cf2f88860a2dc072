// Why the shortcuts in typos.stet never change a distance.
part of typos

proof fn dropping_costs_one(a: [Char], b: [Char]) {
  decreases a.size + b.size
  claim if a.size > 0 { distance(a[1..], b) <= distance(a, b) + 1 }
  claim if b.size > 0 { distance(a, b[1..]) <= distance(a, b) + 1 }

  if a.size > 0 and b.size > 0 {
    dropping_costs_one(a[1..], b)
    dropping_costs_one(a, b[1..])
  }
}

proof fn shared_letter_is_free(a: [Char], b: [Char]) {
  require a.size > 0 and b.size > 0 and a[0] == b[0]
  claim distance(a, b) == distance(a[1..], b[1..])

  dropping_costs_one(a[1..], b)
  dropping_costs_one(a, b[1..])
}

spec fn bits_of(letters: [Char]) -> u32 {
  if letters.is_empty() { 0 } else { bit_of(letters[0]) | bits_of(letters[1..]) }
}

proof fn bits_grow(letters: [Char], letter: Char) {
  claim bits_of(letters + [letter]) == (bits_of(letters) | bit_of(letter))

  if letters.size > 0 { bits_grow(letters[1..], letter) }
}

proof fn one_more_letter(a: u32, b: u32, letter: Char) {
  claim missing(bit_of(letter) | a, b) <= missing(a, b) + 1 by bits
  claim missing(a, bit_of(letter) | b) <= missing(a, b) by bits
  claim missing(bit_of(letter) | a, bit_of(letter) | b) <= missing(a, b) by bits
}

// Each letter that the other spelling lacks takes a typo of its own.
proof fn missing_letters_are_typos(a: [Char], b: [Char]) {
  decreases a.size + b.size
  claim missing(bits_of(a), bits_of(b)) <= distance(a, b)
  claim missing(bits_of(b), bits_of(a)) <= distance(a, b)

  if a.size > 0 {
    missing_letters_are_typos(a[1..], b)
    one_more_letter(bits_of(a[1..]), bits_of(b), a[0])
    one_more_letter(bits_of(b), bits_of(a[1..]), a[0])
  }

  if b.size > 0 {
    missing_letters_are_typos(a, b[1..])
    one_more_letter(bits_of(a), bits_of(b[1..]), b[0])
    one_more_letter(bits_of(b[1..]), bits_of(a), b[0])
  }

  if a.size > 0 and b.size > 0 {
    missing_letters_are_typos(a[1..], b[1..])
    one_more_letter(bits_of(a[1..]), bits_of(b[1..]), b[0])
    one_more_letter(bits_of(b[1..]), bits_of(a[1..]), b[0])
  }

  if a.size > 1 and b.size > 1 and a[0] == b[1] and a[1] == b[0] {
    missing_letters_are_typos(a[2..], b[2..])

    // Both spellings have both of the swapped letters.
    one_more_letter(bits_of(a[2..]), bits_of(b[2..]), a[0])
    one_more_letter(bits_of(b[2..]), bits_of(a[2..]), a[0])
    one_more_letter(bits_of(a[2..]), bits_of(b[1..]), a[1])
    one_more_letter(bits_of(b[1..]), bits_of(a[2..]), a[1])
  }
}

proof fn no_typos_means_the_same(a: [Char], b: [Char]) {
  claim (distance(a, b) == 0) == (a == b)

  if a.size > 0 and b.size > 0 { no_typos_means_the_same(a[1..], b[1..]) }
}
