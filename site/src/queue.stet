// The clusters that are left to name, from the most common down.
import icons { Icon }
import ./cluster_card { ClusterCard }
import ./clusters { Cluster }
import ./project
import ./tally { percent_of }

pub view Queue(on.finish) {
  // When a cluster is coded, the next one moves up to its position.
  var wanted = 0

  live listed = project.clusters
  live position = if @wanted < @listed.size { @wanted } else { 0 }

  fn go_to(position: Int) {
    @wanted = position
    cluster = @listed.get(@position) else return
    Window.reveal_row("queue", cluster.spelling)
    Window.focus("category")
  }

  fn undo() {
    project.undo()
    go_to(@position)
  }

  if project.clusters.is_empty() {
    <div class="card done">
      <Icon name={icons.circle_check}/>
      <h2>"Every answer is coded"</h2>
      <button class="primary" on.click={on.finish()}>"See the counts"</button>
    </div>
    return
  }
  <div class="naming">
    <div class="stack">
      if @listed.get(@position) is some(cluster) {
        <ClusterCard
          key={cluster.spelling}
          cluster={cluster}
          can_skip={@listed.size > 1}
          on.skip={go_to(@position + 1)}
          on.coded={go_to(@position)}
        />
      }
      <p class="news">
        <span role="status">{project.news}</span>
        if not project.news.is_empty() {
          " " <button class="link" on.click={undo()}>"Undo that"</button>
        }
      </p>
    </div>
    <section class="queue">
      <h2>"{project.clusters.size.with_noun("cluster", "clusters")} to name"</h2>
      <ol id="queue">
        for at, cluster in @listed row_height 34 {
          <li>
            <button class="plain" aria-current={at == @position} on.click={go_to(at)}>
              <Entry cluster={cluster}/>
            </button>
          </li>
        }
      </ol>
    </section>
  </div>
}

view Entry(cluster: Cluster) {
  live largest = project.clusters.first()?.count else 0

  <span class="share" style.width="{percent_of(cluster.count, @largest)}%"></span>
  <span class="title">{cluster.title()}</span>
  if cluster.is_tied() { <span class="badge warning">"tie"</span> }
  <span class="count">{cluster.count.with_commas()}</span>
}
