// How many different texts are left after each step, leaving aside what a person has decided.
import ./clusters { propose }
import ./codebook { Codebook }
import ./coding { code_wave }
import ./recipe { Recipe, Tidy }
import ./tidying { Tidier }
import ./wave { Wave }
import ./wordings { count_wordings }

// `tidied` has only the steps that are on.
pub data Funnel { typed: Int, split: Int, tidied: Map<Tidy, Int>, gathered: Int }

pub fn Funnel.of(wave: Wave, recipe: Recipe) -> Funnel {
  wordings = count_wordings(code_wave(wave, Codebook { recipe, decisions: Map() }))
  tidier = Tidier(recipe)
  var texts = Set.of(wordings.map(wording => wording.phrase)), tidied = Map<Tidy, Int>()
  for step in recipe.tidying {
    if not step.is_on { continue }
    texts = Set.of(texts.map(text => tidier.apply(step.kind, text)))
    tidied[step.kind] = texts.size
  }

  Funnel {
    typed: wave.distinct_answers().size,
    split: wordings.size,
    tidied,
    gathered: propose(wordings, recipe).size,
  }
}
