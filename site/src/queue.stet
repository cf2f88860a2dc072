// The clusters that are left to name, from the most common down.
import icons { Icon }
import ./cluster_card { ClusterCard }
import ./clusters { Cluster, combine }
import ./double_click
import ./editing
import ./results
import ./tally { percent_of }

pub view Queue(on.finish) {
  // When a cluster is coded, the next one moves up to its position.
  var wanted = 0
  var search = "", is_combining = false

  live listed = if @search.is_blank() {
    results.clusters
  } else {
    results.clusters.filter(cluster => cluster.has_text(@search.trim()))
  }

  live position = if @wanted < @listed.size { @wanted } else { 0 }
  live combined = if @search.is_blank() { none } else { combine(@listed) }
  live current: Cluster? = if @is_combining and @combined is not none {
    @combined
  } else {
    @listed.get(@position)
  }

  fn go_to(position: Int) {
    if @listed.is_empty() { @search = "" }
    (@wanted, @is_combining) = (position, false)
    cluster = @current else return Window.focus("see-counts")
    Window.reveal_row("queue", cluster.spelling)
    Window.focus("category")
  }

  fn undo() {
    editing.undo()
    go_to(@position)
  }

  fn start_combining() {
    @is_combining = true
    Window.focus("category")
  }

  if results.clusters.is_empty() {
    <Finished on.click={on.finish()}/>
    return
  }
  <div class="naming">
    <div class="stack">
      if @current is some(cluster) {
        // What was unticked may lead the next cluster, which still needs a card of its own.
        <ClusterCard
          key={(cluster.spelling, double_click.fresh_key)}
          cluster={cluster}
          can_skip={@listed.size > 1}
          on.skip={go_to(@position + 1)}
          on.coded={go_to(@position)}
        />
      } else {
        <p class="card done">"Nothing that's left to name has “{@search.trim()}” in it."</p>
      }
      <News on.undo={undo()}/>
    </div>
    <section class="queue">
      <h2>"{results.clusters.size.with_noun("cluster", "clusters")} to name"</h2>
      <input
        type="search"
        aria-label="Find clusters"
        placeholder="Find clusters"
        value={@search}
        on.input={(@search, @wanted, @is_combining) = (value, 0, false)}
      />
      if @combined is not none {
        <button aria-pressed={@is_combining} on.click={start_combining()}>
          <Icon name={icons.combine}/>"Name these together"
        </button>
      }
      <ol id="queue">
        for at, cluster in @listed row_height 34 {
          <li>
            <button
              class="plain"
              aria-current={cluster.spelling == @current?.spelling}
              on.click={go_to(at)}
            >
              <Entry cluster={cluster}/>
            </button>
          </li>
        }
      </ol>
    </section>
  </div>
}

view Finished(on.click) {
  <div class="card done">
    <Icon name={icons.circle_check}/>
    <h2>"Every answer is coded"</h2>
    <p class="muted">
      "Your codebook has {editing.book.size_in_words()}, ready for the next wave."
    </p>
    <button id="see-counts" class="primary" on.click={on.click()}>"See the counts"</button>
  </div>
}

view News(on.undo) {
  <p class="news">
    <span role="status">{editing.news}</span>
    if editing.news.is_empty() {
      "Press Enter in the field to code a cluster and go on to the next."
    } else {
      " " <button class="link" on.click={on.undo()}>"Undo that"</button>
    }
  </p>
}

view Entry(cluster: Cluster) {
  live largest = results.clusters.first()?.count else 0

  <span class="share" style.width="{percent_of(cluster.count, @largest)}%"></span>
  <span class="title">{cluster.title()}</span>
  if cluster.is_tied() { <span class="badge warning">"tie"</span> }
  <span class="count">{cluster.count.with_commas()}</span>
}
