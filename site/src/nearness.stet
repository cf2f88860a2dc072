// What it means for one spelling to be near another, as README.md says it. Only proofs use these
// definitions, and they call none of the code that they judge.

// The fewest typos that turn one text into the other. A typo adds, drops or changes a letter, or
// swaps two.
pub spec fn distance(a: [Char], b: [Char]) -> Int {
  decreases a.size + b.size
  claim result >= a.size - b.size and result >= b.size - a.size

  if a.is_empty() or b.is_empty() { return a.size + b.size }
  changed = distance(a[1..], b[1..]) + (if a[0] == b[0] { 0 } else { 1 })
  fewest = min(changed, min(distance(a[1..], b), distance(a, b[1..])) + 1)
  is_swap = a.size > 1 and b.size > 1 and a[0] == b[1] and a[1] == b[0]
  if is_swap { min(fewest, distance(a[2..], b[2..]) + 1) } else { fewest }
}
