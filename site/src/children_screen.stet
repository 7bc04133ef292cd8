// The first screen: every child, and how far their form has got.
import fields
import icons { Icon }
import messages { translate }
import extra/data_table { DataTable, Query }
import ../../share/same_words { search_key }
import ../../src/account
import ../../src/register { ListedChild, Register }
import ./family_dialogs { EnrolDialog }
import ./layout { Shell }
import ./stages { StageMark, is_answered, needs_witness }
import ./words { language_name, section_name }

view ChildrenScreen() at "/" in Shell {
  live everyone = await Server.register.everyone()
  live me = await Server.account.me()
  live statuses = @everyone.children.map(status_of)
  var is_enrolling = false

  <title>{translate("Children")}</title>
  <header>
    <hgroup>
      <h1>{translate("Children")}</h1>
      <p>{translate("Choose a child to read the form to their parent.")}</p>
    </hgroup>
    <button class="primary" on.click={@is_enrolling = true}>
      <Icon name={icons.plus}/>{translate("Enrol a child")}
    </button>
  </header>
  if @everyone.sections.is_empty() {
    <p class="alert warning">
      {translate("The form has no sections yet.")}
      if @me.is_supervisor { " " <a href="/sections">{translate("Write the form")}</a> }
    </p>
  }
  <dl class="stats">
    for status in [FormStatus.to_read, FormStatus.to_witness, FormStatus.complete] {
      <div><dt>{status_name(status)}</dt><dd>"{@statuses.count(it => it == status)}"</dd></div>
    }
  </dl>
  <ChildrenTable everyone={@everyone}/>
  if @is_enrolling { <EnrolDialog on.close={@is_enrolling = false}/> }
}

type FormStatus = to_read | to_witness | complete | left

fn status_of(child: ListedChild) -> FormStatus {
  if child.has_left { return :left }
  if child.standings.is_empty() or not child.standings.all(it => is_answered(it.stage)) {
    return :to_read
  }

  if child.standings.any(needs_witness) { :to_witness } else { :complete }
}

fn status_name(status: FormStatus) -> Text {
  match status {
    :to_read => translate("Still to read")
    :to_witness => translate("Only needs a witness")
    :complete => translate("Complete")
    :left => translate("Has left")
  }
}

data Row {
  id: Text,
  name: Text,
  parent: Text,
  home: Text,
  language: Text,
  status: Text,
  found_by: Text = "",
}

Row is fields.Fields

fn row_of(child: ListedChild) -> Row {
  Row {
    id: child.id,
    name: child.name,
    parent: child.parent.name,
    home: child.parent.home,
    language: language_name(child.parent.language),
    status: status_name(status_of(child)),
  }
}

// The table's own search tells apart spellings that the server takes to be the same, and can't be
// replaced. So a row that matches by the server's rule is given the very words that were typed.
fn marked(keyed: [(Text, Row)], search: Str) -> List<Row> {
  wanted = search_key(search).words().list()
  keyed.map(((shown, row)) => Row {
    ..row,
    found_by: if wanted.all(word => shown.contains(word)) { search } else { "" },
  })
}

fn with_search_key(row: Row) -> (Text, Row) {
  (search_key("{row.name} {row.parent} {row.home} {row.language} {row.status}"), row)
}

view ChildrenTable(everyone: Register) {
  var query = Query {}
  live rows = everyone.children.map(row_of)
  live keyed = @rows.map(with_search_key)
  live columns = [
    data_table.column("name", translate("Child"), also_shows: ["found_by"]),
    data_table.column("parent", translate("Parent"), also_shows: ["home"]),
    data_table.column("language", translate("Language"), filter: true),
    data_table.column("marks", translate("Sections"), sortable: false, has_data: false),
    data_table.column("status", translate("Form"), filter: true),
  ]
  live table = data_table.table(
    if @query.search.is_empty() { @rows } else { marked(@keyed, @query.search) },
    row => row.id,
    @columns,
    @query,
    default_sort: "name",
    on.query: @query = value,
  )

  <DataTable table={@table} label={translate("Children")} empty={translate("No children to show.")}>
    view cell(row, field) {
      match field {
        "name" => <a class="row-link" href="/children/{row.id}"><strong>{row.name}</strong></a>
        "parent" => <span>{row.parent}<br/><small class="muted">{row.home}</small></span>
        "marks" => <Marks everyone={everyone} child_id={row.id}/>
        else => "{@table.cell_text(row, field)}"
      }
    }
  </DataTable>
}

view Marks(everyone: Register, child_id: Str) {
  <span class="row" style.gap="0.25rem">
    if everyone.children.first_where(it => it.id == child_id) is some(child) {
      for i, section in everyone.sections {
        <StageMark stage={child.standings[i].stage} section={section_name(section.heading)}/>
      }
    }
  </span>
}
