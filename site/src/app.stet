import icons { Icon }
import ./coverage_bar { CoverageBar }
import ./paste_form { PasteForm }
import ./project

view Page() {
  <div class="app">
    <header class="top-bar">
      <h1><Icon name={icons.tags}/>"Answer Coder"</h1>
    </header>
    if project.wave is none { <Welcome/> } else { <Workspace/> }
  </div>
}

view Welcome() {
  <main class="welcome">
    <div class="card"><PasteForm/></div>
  </main>
}

view Workspace() {
  <CoverageBar coverage={project.coverage}/>
}
