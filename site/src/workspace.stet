// The screen on which a wave is coded.
import widgets/tabs
import ./codebook_tab { CodebookTab }
import ./coded_tab { CodedTab }
import ./counts_tab { CountsTab }
import ./coverage_bar { CoverageBar }
import ./matches_tab { MatchesTab }
import ./queue { Queue }
import ./results
import ./rules_tab { RulesTab }
import ./steps_pane { StepsPane }
import ./wave { Wave }

table Section | label: Str {
  naming      | "Name clusters"
  rules       | "Keyword rules"
  matches     | "Check matches"
  counts      | "Counts"
  coded       | "Coded table"
  codebook    | "Codebook"
}

pub view Workspace(wave: Wave) {
  var section = Section.naming

  <CoverageBar coverage={results.coverage}/>
  <div class="workspace">
    <main>
      <tabs.Tabs
        id="sections"
        aria-label="Sections"
        items={Section.all}
        selected={@section}
        on.select={@section = value}
      >
        view label(section) {
          <span>{section.label}</span>
          if section == :matches and not results.matches.is_empty() {
            <span class="badge">{results.matches.size.with_commas()}</span>
          }
        }
      </tabs.Tabs>
      <tabs.Panel id="sections">
        match @section {
          :naming => <Queue key={wave.name} on.finish={@section = :counts}/>
          :rules => <RulesTab wave={wave}/>
          :matches => <MatchesTab key={wave.name}/>
          :counts => <CountsTab wave={wave}/>
          :coded => <CodedTab wave={wave}/>
          :codebook => <CodebookTab/>
        }
      </tabs.Panel>
    </main>
    <StepsPane wave={wave}/>
  </div>
}
