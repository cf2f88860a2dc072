// Finds what a spelling is closest to, without ever breaking a tie.
import ./nearness { distance_if_near }
import ./typos { Spelling, typos_if_near }

pub data Example { spelling: Spelling, label: Text }

// Whether this example is near the spelling, and no other is closer.
pub spec fn is_nearest(
  example: Example,
  spelling: Spelling,
  examples: [Example],
  max_typos: Size,
) -> Bool {
  distance = distance_if_near(spelling.text, example.spelling.text, max_typos) else return false
  every other in examples {
    (distance_if_near(spelling.text, other.spelling.text, max_typos) else distance) >= distance
  }
}

// Returns the label of every nearest example, once each.
pub fn nearest_labels(spelling: Spelling, examples: [Example], max_typos: Size) -> Set<Text> {
  claim every example in examples {
    if is_nearest(example, spelling, examples, max_typos) { result.has(example.label) }
  }

  claim every label in result {
    any example in examples {
      example.label == label and is_nearest(example, spelling, examples, max_typos)
    }
  }

  claim every example in examples {
    if distance_if_near(spelling.text, example.spelling.text, max_typos) is not none {
      not result.is_empty()
    }
  }

  var labels = Set<Text>(), least: Int? = none
  for at, example in examples {
    invariant every seen in examples[..at] {
      if distance_if_near(spelling.text, seen.spelling.text, max_typos) is some(typos) {
        least is some(fewest) and typos >= fewest and (typos > fewest or labels.has(seen.label))
      }
    }

    invariant every label in labels {
      any seen in examples[..at] {
        seen.label == label
          and distance_if_near(spelling.text, seen.spelling.text, max_typos) == least
      }
    }

    invariant if least is none {
      labels.is_empty()
    } else {
      any seen in examples[..at] {
        distance_if_near(spelling.text, seen.spelling.text, max_typos) == least
      }
    }

    distance = typos_if_near(spelling, example.spelling, max_typos) else continue
    if least is some(fewest) and distance > fewest { continue }
    if least != distance { labels.clear() }
    least = distance
    labels.add(example.label)
  }

  labels
}
