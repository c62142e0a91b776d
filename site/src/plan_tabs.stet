// A plan's sheets and its list of panels, which a job and a quote both show.
import fields
import extra/data_table { DataTable }
import widgets/tabs
import ../../share/inches { Inches }
import ../../share/plan { Plan }
import ./sheet_gallery { SheetGallery }
import ./wording { mark }

type Tab = sheets | panel_list

pub view PlanTabs(plan: Plan) {
  var selected = Tab.sheets

  <tabs.Tabs
    id="plan"
    class="screen-only"
    aria-label="Layout"
    items={Tab.all}
    selected={@selected}
    on.select={@selected = value}
  >
    view label(tab) {
      match tab {
        :sheets => "Sheets ({plan.sheets.size})"
        :panel_list => "Panels ({plan.panel_count()})"
      }
    }
  </tabs.Tabs>
  <tabs.Panel id="plan" class="stack">
    match @selected {
      :sheets => <SheetGallery plan={plan}/>
      :panel_list => <PanelList plan={plan}/>
    }
  </tabs.Panel>
}

// The sizes are counts of 32nds, so that their columns sort by value.
data Row {
  mark: Text,
  name: Text,
  cabinet: Text,
  count: Int,
  length: Int,
  width: Int,
  plywood: Text,
  grain: Text,
  sheets: Text,
}

Row is fields.Fields

fn rows_of(plan: Plan) -> List<Row> {
  var sheets_with = Map<Text, Set<Int>>()
  for i, sheet in plan.sheets {
    for placed in sheet.placements {
      _ = sheets_with.get_or_insert(mark(placed.panel), Set()).add(i + 1)
    }
  }

  var rows = List<Row>()
  for item in plan.items {
    for part in item.parts {
      panel = part.panel
      var numbers = List<Text>()
      for number in sheets_with.get_or_insert(mark(panel), Set()) { numbers.push("{number}") }
      rows.push(Row {
        mark: mark(panel),
        name: panel.name,
        cabinet: if item.kind() is :loose(_) { "Loose panel" } else { item.name },
        count: part.count,
        length: Int(panel.length),
        width: Int(panel.width),
        plywood: panel.plywood.name,
        grain: if panel.grain_matters { "Along its length" } else { "Either way" },
        sheets: numbers.join(", "),
      })
    }
  }

  rows
}

view PanelList(plan: Plan) {
  // These widths keep the columns still as a long list scrolls, and give way to what has to fit.
  live columns = [
    data_table.column("mark", "Mark", width: 56),
    data_table.column("name", "Panel", width: 168, cell_class: "name"),
    data_table.column("cabinet", "Cabinet", width: 112, cell_class: "name"),
    data_table.column("count", "Count", width: 72),
    data_table.column("length", "Length", width: 84, searchable: false),
    data_table.column("width", "Width", width: 84, searchable: false),
    data_table.column("plywood", "Plywood", filter: true, width: 152, cell_class: "name"),
    data_table.column("grain", "Grain", width: 124),
    data_table.column("sheets", "On sheets", sortable: false, cell_class: "sheet-numbers"),
  ]
  live table = data_table.table(rows_of(plan), row => row.mark, @columns, is_paged: false)

  <DataTable table={@table} label="Panels" class="panel-list in-pane">
    view cell(row, field) {
      match field {
        "length" => <span class="length">"{Inches(row.length)}"</span>
        "width" => <span class="length">"{Inches(row.width)}"</span>
        else => "{@table.cell_text(row, field)}"
      }
    }
  </DataTable>
}
