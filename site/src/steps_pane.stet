// The stack of steps, each with the number of different texts that it leaves.
import extra/sortable { Sortable }
import ./editing { change_recipe }
import ./funnel { Funnel }
import ./recipe { Tidy, TidyStep, Typos }
import ./tidying { read_short_form }
import ./wave { Wave }

pub view StepsPane(wave: Wave) {
  live recipe = editing.recipe
  live funnel = Funnel.of(wave, @recipe)

  <aside class="steps" aria-label="Steps">
    <h2>"Steps"</h2>
    <p class="source">
      "Different answers, as typed " <span class="left">{@funnel.typed.with_commas()}</span>
    </p>
    <Step
      class="fixed"
      title="Split multiple answers"
      is_on={@recipe.splits}
      left={@funnel.split}
      on.switch={change_recipe(it => it.splits = value)}
    >
      <Settings example="cook / vet → cook + vet">
        <label>
          "Split at"
          <input
            value={@recipe.separators}
            on.change={change_recipe(it => it.separators = copy value)}
          />
          <small>"Signs or words, with spaces between them."</small>
        </label>
        <label>
          "Never split"
          <textarea
            value={@recipe.never_split}
            on.change={change_recipe(it => it.never_split = copy value)}
          ></textarea>
        </label>
      </Settings>
    </Step>
    <Sortable
      class="tidying"
      label="Tidying steps"
      by_handle_only={true}
      items={@recipe.tidying}
      id={step => step.kind}
      name={step => step.kind.title}
      on.move={change_recipe(it => value.apply(edit it.tidying, step => step.kind))}
    >
      view row(step) {
        <TidyingStep step={step} left={@funnel.tidied.get(step.kind)}/>
      }
    </Sortable>
    <Step
      class="fixed"
      title="Gather near spellings"
      is_on={@recipe.gathers}
      left={@funnel.gathered}
      on.switch={change_recipe(it => it.gathers = value)}
    >
      <Settings example="nusre ≈ nurse"><TypoLimit/></Settings>
    </Step>
    <small class="muted">"Change these at any time. What you coded by hand stays as it is."</small>
  </aside>
}

view Step(title: Str, is_on: Bool, left: Int?, on.switch: Bool, children: view(), ...div) {
  <div class="step" class.off={not is_on} ...>
    <label>
      <input type="checkbox" role="switch" checked={is_on} on.change={on.switch(checked)}/>
      {title}
    </label>
    <span class="left">
      if is_on and left is some(count) { {count.with_commas()} } else { "off" }
    </span>
    children()
  </div>
}

view Settings(example: Str, children: view()) {
  <details>
    <summary><span>{example}</span><span class="edit">"Settings"</span></summary>
    <div class="stack">children()</div>
  </details>
}

view TidyingStep(step: TidyStep, left: Int?) {
  <Step
    title={step.kind.title}
    is_on={step.is_on}
    left={left}
    on.switch={switch_step(step.kind, value)}
  >
    match step.kind {
      :drop_fillers => <Settings example={step.kind.example}><Fillers/></Settings>
      :expand => <Settings example={step.kind.example}><ShortForms/></Settings>
      else => <small class="example">{step.kind.example}</small>
    }
  </Step>
}

fn switch_step(kind: Tidy, is_on: Bool) {
  change_recipe(recipe => {
    if edit recipe.tidying.first_where(step => step.kind == kind) is some(found) {
      found.is_on = is_on
    }
  })
}

view Fillers() {
  <label>
    "Filler words"
    <textarea
      value={editing.recipe.fillers}
      on.change={change_recipe(it => it.fillers = copy value)}
    ></textarea>
  </label>
}

view ShortForms() {
  live lines = editing.recipe.short_forms

  <label>
    "Short forms"
    <textarea
      value={@lines}
      on.change={change_recipe(it => it.short_forms = copy value)}
    ></textarea>
  </label>
  if @lines.lines().first_where(line => not line.is_blank() and read_short_form(line) is none)
      is some(bad) {
    <small class="danger" role="alert">
      "“{bad}” is skipped. Write one word, then =, then its meaning."
    </small>
  }
}

view TypoLimit() {
  fn choose(count: Int) {
    typos = Typos.of(count) else return
    change_recipe(it => it.max_typos = typos)
  }

  <div class="segmented" role="group" aria-label="Most typos to forgive">
    for count in 1..=3 {
      <button
        class="small"
        aria-pressed={editing.recipe.max_typos == count}
        on.click={choose(count)}
      >
        {count.with_noun("typo", "typos")}
      </button>
    }
  </div>
  <small class="muted">
    "At most one is forgiven in every four letters of a word, and none if there's a digit."
  </small>
}
