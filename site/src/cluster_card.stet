// The cluster that's being named.
import widgets/shortcuts
import ./category_dialog { CategoryField }
import ./category_names { category_named, not_codable }
import ./clusters { Cluster, Group, phrases_of, sources_of }
import ./editing
import ./matching { Matcher }
import ./project
import ./results
import ./suggestions

const max_wordings = 10
const max_sources = 3

pub view ClusterCard(cluster: Cluster, can_skip: Bool, on.skip, on.coded) {
  var typed = ""

  live ticked = cluster.groups.filter(group => is_included(group))

  // A tie gets no default, so that a run of Enters can't settle it unseen.
  live default_name = if @ticked.first() is some(group) and not cluster.is_tied() {
    suggestions.new_name(group)
  } else {
    ""
  }

  live name =
    category_named(if @typed.is_blank() { @default_name } else { @typed }, results.categories)

  fn code_as(category: Str) {
    if category.is_empty() or @ticked.is_empty() { return }
    left_out = cluster.groups.filter(group => not is_included(group))
    project.assign(phrases_of(@ticked), category, unticked: phrases_of(left_out))
    on.coded()
  }

  // The focus stays in the field from one cluster to the next, so Undo has to work from there.
  fn undo_if_empty(key: KeyEvent) {
    if not key.in_text_field or not @typed.is_empty() or shortcuts.keys_of(key) != "mod+z" {
      return
    }

    key.prevent_default()
    editing.undo()
    Window.focus("category")
  }

  <article class="card cluster" class.tie={cluster.is_tied()}>
    <header>
      <h2>{cluster.title()}</h2>
      <p class="mentions">{@ticked.sum(group => group.count).with_noun("mention", "mentions")}</p>
    </header>
    <form on.submit={code_as(copy @name)} on.keydown={undo_if_empty(event)}>
      <CategoryField
        id="category"
        typed={edit @typed}
        placeholder={if @default_name.is_empty() { "Name a category" } else { @default_name }}
        on.choose={code_as(value)}
      />
      <button class="primary" disabled={@name.is_empty() or @ticked.is_empty()}>
        <span>
          if @name.is_empty() {
            "Code"
          } else if results.categories.has(@name) {
            "Add to {@name}"
          } else {
            "Create {@name}"
          }
        </span>
      </button>
    </form>
    <Choices cluster={cluster} is_disabled={@ticked.is_empty()} on.pick={code_as(value)}/>
    <ul class="groups" aria-label="Spellings in this cluster">
      for group in cluster.groups {
        <GroupRow
          group={group}
          is_ticked={is_included(group)}
          on.tick={editing.set_ticked(phrases_of([group]), value)}
        />
      }
    </ul>
    <Sources cluster={cluster}/>
    <footer>
      <small class="muted">"Untick what doesn't belong, and it will wait for you."</small>
      <button class="ghost small" disabled={@ticked.is_empty()} on.click={code_as(not_codable)}>
        {not_codable}
      </button>
      <button class="ghost small" disabled={not can_skip} on.click={on.skip()}>"Skip"</button>
    </footer>
  </article>
}

fn is_included(group: Group) -> Bool {
  not group.wordings.any(wording => editing.unticks.phrases.has(wording.phrase))
}

view Choices(cluster: Cluster, is_disabled: Bool, on.pick: Text) {
  live categories = if cluster.is_tied() {
    cluster.groups[0].rivals()
  } else {
    suggestions.related_categories(cluster.spelling, editing.book)
  }

  live lead = if not cluster.is_tied() {
    "Or add it to"
  } else if Matcher(editing.book).is_equally_close(cluster.title(), @categories) {
    "Your call. It's equally close to"
  } else {
    "Your call. With your keyword rules, it could be"
  }

  if not @categories.is_empty() {
    <div class="choices">
      <span>{@lead}</span>
      for category in @categories {
        <button class="category" disabled={is_disabled} on.click={on.pick(category)}>
          {category}
        </button>
      }
    </div>
  }
}

// A fragment such as "breakfast" only makes sense beside the answer that it came from.
view Sources(cluster: Cluster) {
  live sources = sources_of(phrases_of(cluster.groups), results.respondents)
  live shown = min(max_sources, @sources.size)

  if @sources.is_empty() { return }
  <small class="muted sources">
    "Split out of {@sources[..@shown].map(source => "“{source}”").join(", ")}"
    if @sources.size > @shown { " and {@sources.size - @shown} more" }
  </small>
}

view GroupRow(group: Group, is_ticked: Bool, on.tick: Bool) {
  live shown = min(max_wordings, group.wordings.size)

  <li class.unticked={not is_ticked}>
    <label>
      <input
        type="checkbox"
        aria-label="Include {group.title()}"
        checked={is_ticked}
        on.change={on.tick(checked)}
      />
      <span class="wordings">
        for wording in group.wordings[..@shown] key wording.phrase {
          <span class="typed">
            {wording.phrase} if wording.count > 1 { <small>" ×{wording.count}"</small> }
          </span>
        }
        if group.wordings.size > @shown { <small>"and {group.wordings.size - @shown} more"</small> }
      </span>
      <span class="count">{group.count.with_commas()}</span>
    </label>
  </li>
}
