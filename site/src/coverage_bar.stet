import ./tally { Coverage, percent_of }

table Segment | label: Str {
  by_hand     | "by hand"
  automatic   | "automatic"
  tied        | "tied"
  open        | "to name"
}

fn Segment.count(self, coverage: Coverage) -> Int {
  match self {
    :by_hand => coverage.by_hand
    :automatic => coverage.automatic
    :tied => coverage.tied
    :open => coverage.open
  }
}

pub view CoverageBar(coverage: Coverage) {
  <section class="coverage" aria-label="Coverage">
    <p class="coverage-figure"><strong>"{coverage.percent()}%"</strong>" coded"</p>
    <div class="coverage-bar" aria-hidden="true">
      for segment in Segment.all {
        <span
          class="is-{segment.name}"
          style.width="{percent_of(segment.count(coverage), coverage.mentions())}%"
        ></span>
      }
    </div>
    <div class="coverage-key">
      <ul>
        for segment in Segment.all {
          <li class="is-{segment.name}">
            "{segment.count(coverage).with_commas()} {segment.label}"
          </li>
        }
      </ul>
      <p>
        "{coverage.mentions().with_noun("mention", "mentions")} · "
        "{coverage.finished.with_commas()} of {coverage.answered.with_noun("respondent", "respondents")} fully coded"
      </p>
    </div>
  </section>
}
