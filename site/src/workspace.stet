// The screen on which a wave is coded.
import widgets/tabs
import ./coded_tab { CodedTab }
import ./counts_tab { CountsTab }
import ./coverage_bar { CoverageBar }
import ./project
import ./queue { Queue }
import ./steps_pane { StepsPane }
import ./wave { Wave }

table Section | label: Str {
  naming      | "Name clusters"
  counts      | "Counts"
  coded       | "Coded table"
}

pub view Workspace(wave: Wave) {
  var section = Section.naming

  <CoverageBar coverage={project.coverage}/>
  <div class="workspace">
    <main>
      <tabs.Tabs
        id="sections"
        aria-label="Sections"
        items={Section.all}
        selected={@section}
        on.select={@section = value}
      >
        view label(section) { {section.label} }
      </tabs.Tabs>
      <tabs.Panel id="sections">
        match @section {
          :naming => <Queue key={wave.name} on.finish={@section = :counts}/>
          :counts => <CountsTab wave={wave}/>
          :coded => <CodedTab wave={wave}/>
        }
      </tabs.Panel>
    </main>
    <StepsPane wave={wave}/>
  </div>
}
