// A made-up survey of occupations, typed as carelessly as a real one. A seed always gives the same
// answers.
import random { Rng }
import unicode
import ./tidying { capitalized }

// A line for each job, with the most common first, and on it the names that people use for it.
const job_lines: [u8] = embed "sample_jobs.txt"

const respondent_count = 3000
const evasions: List<Text> = ["", "", "", "n/a", "N/A", "none", "prefer not to say", "???"]

pub fn survey(seed: Int) -> Map<Text, List<Text>> {
  jobs = job_lines.utf8_lossy()
    .lines()
    .map(line => line.split(',').list().map(name => Text(name.trim())))
  weights = List.filled_by(jobs.size, rank => 1.0 / F64(rank + 5))
  var rng = random.new(seed), respondents = Map<Text, List<Text>>()
  for number in 1..=respondent_count {
    text = answer(edit rng, jobs, weights)
    respondents["R{number.zero_pad(4)}"] = if text.is_empty() { [] } else { [text] }
  }

  respondents
}

fn answer(edit rng: Rng, jobs: [List<Text>], weights: [F64]) -> Text {
  if rng.chance(0.025) { return pick(edit rng, evasions) }
  first = typed_job(edit rng, jobs, weights)
  if not rng.chance(0.08) { return first }
  separator = pick(edit rng, [", ", " / ", "/", " and ", " & ", "; "])
  "{first}{separator}{typed_job(edit rng, jobs, weights)}"
}

fn typed_job(edit rng: Rng, jobs: [List<Text>], weights: [F64]) -> Text {
  names = jobs[rng.weighted(weights) else panic("the weights are positive")]
  var text = if rng.chance(0.55) { names[0] } else { pick(edit rng, names) }
  if rng.chance(0.135) { text = mistyped(edit rng, text) }
  if rng.chance(0.08) { text = reordered(text) }
  if rng.chance(0.03) {
    text = "{pick(edit rng, ["I am a ", "I'm a ", "work as a ", "currently "])}{text}"
  }

  if rng.chance(0.03) { text.add(pick(edit rng, [".", "!"])) }
  match rng.below(20) {
    0 => unicode.upper(text)
    1..=8 => capitalized(text)
    else => text
  }
}

fn mistyped(edit rng: Rng, text: Str) -> Text {
  var letters = List<Text>()
  for letter in text.chars { letters.push("{letter}") }
  if letters.size < 5 { return text }
  at = 1 + rng.below(letters.size - 2)
  match rng.below(3) {
    0 => _ = letters.remove(at)
    1 => letters[at] = letters[at].repeat(2)
    else => letters.swap(at, at + 1)
  }

  letters.join("")
}

fn reordered(text: Str) -> Text {
  [first, second] = unicode.words(text) else return text
  "{second} ({first})"
}

fn pick(edit rng: Rng, choices: [Text]) -> Text { choices[rng.below(choices.size)] }
