// The tabs above the table of installations. The one that's selected is the one that the table
// matches.
import icons { Icon }
import unicode
import extra/data_table { Query }
import widgets/tabs
import ../forms/form_dialog { FormDialog }
import ../register/records { SavedView, built_in_views }
import ../store

pub view SavedViews(query: Query, on.select: Query, children: view()) {
  var is_naming = false
  live views = built_in_views + store.records.views
  live unsaved = SavedView {
    name: "",
    search: query.search,
    filter: query.filter,
    sort: query.sort,
  }

  live matching = @views.first_where(it => SavedView { ..it, name: "" } == @unsaved)
  live items: List<SavedView> = if @matching is none { @views + [@unsaved] } else { @views }

  <div class="views">
    <tabs.Tabs
      id="views"
      aria-label="Saved views"
      items={@items}
      selected={@matching else @unsaved}
      on.select={on.select(Query {
        search: value.search,
        filter: value.filter,
        sort: value.sort,
        page_size: query.page_size,
      })}
    >
      view label(item) {
        if item.name.is_empty() { <i>"Unsaved"</i> } else { {item.name} }
      }
    </tabs.Tabs>
    match @matching {
      none => <button class="ghost small" on.click={@is_naming = true}>
        <Icon name={icons.bookmark_plus}/>"Save view"
      </button>
      some(own) if store.records.views.has(own) => <button
        class="ghost small"
        on.click={store.make(:remove_view(own.name), "View removed.")}
      >
        <Icon name={icons.bookmark_x}/>"Remove view"
      </button>
      some(_) => {}
    }
  </div>
  <tabs.Panel id="views" class="stack">children()</tabs.Panel>
  if @is_naming {
    <ViewForm unsaved={@unsaved} on.close={@is_naming = false}/>
  }
}

view ViewForm(unsaved: SavedView, on.close) {
  var name = ""

  <FormDialog
    title="New view"
    change={:save_view(SavedView { ..unsaved, name: unicode.trim(@name) })}
    done="View saved."
    on.close={on.close()}
  >
    <label>"Name" <input required autofocus value={edit @name}/></label>
    <small class="muted">
      "It keeps this search, filter and order, and always shows what matches now."
    </small>
  </FormDialog>
}
