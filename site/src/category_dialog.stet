import text_search
import widgets/combobox { Combobox }
import widgets/dialog
import ./results
import ./tidying { single_spaced }

const max_options = 50

// A field for a category's name, which offers those that there are.
pub view CategoryField(edit typed: Text, on.choose: Text, ...Combobox) {
  live options = results.categories.filter(name => text_search.contains(name, @typed))

  <Combobox
    aria-label="Category"
    text={@typed}
    no_options=""
    options={@options[..min(max_options, @options.size)]}
    on.input={@typed = value}
    on.pick={on.choose(value)}
    ...
  >
    view row(category) { {category} }
  </Combobox>
}

// Asks for a category, which may be a new one.
pub view CategoryDialog(title: Str, hint: Str, verb: Str, on.choose: Text, on.close) {
  var typed = ""

  live name = single_spaced(@typed)

  <dialog.Dialog aria-label={title} on.close={on.close()}>
    <form on.submit={on.choose(@name)}>
      <h2>{title}</h2>
      <p class="muted">{hint}</p>
      <CategoryField typed={edit @typed} on.choose={@typed = value}/>
      <footer>
        <button type="button" on.click={on.close()}>"Cancel"</button>
        <button class="primary" disabled={@name.is_empty()}>{verb}</button>
      </footer>
    </form>
  </dialog.Dialog>
}
