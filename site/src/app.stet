import icons { Icon }
import ./coverage_bar { CoverageBar }
import ./project
import ./queue { Queue }
import ./welcome { Welcome }

view Page() {
  <div class="app">
    <header class="top-bar">
      <h1><Icon name={icons.tags}/>"Answer Coder"</h1>
    </header>
    if project.wave is none { <Welcome/> } else { <Workspace/> }
  </div>
}

view Workspace() {
  <CoverageBar coverage={project.coverage}/>
  <main class="workspace"><Queue/></main>
}
