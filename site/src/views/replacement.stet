// The records as they'll be after the move, in the forms that a panel might want.
import fields
import extra/code_view
import extra/data_table
import extra/diff_view
import ../moving/plan { Plan }
import ../writing/listing
import ../writing/panel { Fields }
import ./saving { CopyButton, DownloadButton }

table Layout | title: Str {
  list       | "List"
  zone_file  | "Zone file"
  changes    | "Changes"
}

data NewRow { id: Text, name: Text, kind: Text, value: Text, ttl: Text, status: Text }
pub NewRow is fields.Fields

fn rows_of(plan: Plan) -> List<NewRow> {
  listing.list(plan).map(listed => {
    Fields { name, kind, value, ttl } = listed.fields
    status = if listed.is_new { "New" } else { "Kept" }
    NewRow { id: "{name} {kind} {value}", name, kind, value, ttl, status }
  })
}

pub view Replacement(plan: Plan) {
  var layout = Layout.list
  live file_name = "{plan.move.domain}.zone"
  live zone = listing.zone_file(plan)
  live old_zone = listing.old_zone_file(plan)

  <div class="toolbar">
    <div class="segmented" role="group" aria-label="Show the records">
      for choice in Layout.all {
        <button aria-pressed={@layout == choice} on.click={@layout = choice}>{choice.title}</button>
      }
    </div>
    <div class="row end">
      <DownloadButton
        label="Backup of today's"
        file_name="{plan.move.domain}-before.zone"
        text={@old_zone}
      />
      <DownloadButton label="New zone file" file_name={@file_name} text={@zone}/>
    </div>
  </div>
  <p class="caption">
    "This is where the checklist ends. Entering it all at once would skip the wait that protects mail."
    if plan.move.handover is not none {
      " The domain's own NS and SOA records aren't shown. Leave the new panel's as they are."
    }
  </p>
  match @layout {
    :list => <RecordList plan={plan}/>
    :zone_file => <code_view.Code title={@file_name} text={@zone} wrap={true}/>
    :changes => <diff_view.Diff
      path={@file_name}
      before={listing.compared_zone_file(plan)}
      after={@zone}
      layout={:inline}
    />
  }
}

view RecordList(plan: Plan) {
  live columns = [
    data_table.column("name", "Name", width: 180),
    data_table.column("kind", "Type", width: 80),
    data_table.column("value", "Value", sortable: false),
    data_table.column("ttl", "TTL", sortable: false, width: 80),
    data_table.column("status", "Status", width: 84),
  ]
  live table = data_table.table(rows_of(plan), row => row.id, @columns, is_paged: false)

  <data_table.Table table={@table} label="New records" class="records">
    view cell(row, field) {
      match field {
        "value" => <div class="with-button">
          <code class="record-value">{row.value}</code>
          <CopyButton label="Copy the {row.kind} value of {row.name}" text={row.value}/>
        </div>
        "status" => <span class="badge" class.success={row.status == "New"}>{row.status}</span>
        else => <code>{@table.cell_text(row, field)}</code>
      }
    }
  </data_table.Table>
}
