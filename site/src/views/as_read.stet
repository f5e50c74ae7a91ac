// Every pasted row, as it was understood.
import fields
import extra/data_table
import ../job/job { Job }
import ../job/pasted { Pasted, Side }
import ../job/remarks
import ../job/survey { Survey }
import ../reading/rows
import ../reading/skipping { Reason, Skipped }

data ReadRow { lines: Text, name: Text, kind: Text, value: Text, remarks: Text }
pub ReadRow is fields.Fields

fn rows_of(panel: Pasted) -> List<ReadRow> {
  panel.reading.entries.map(entry => ReadRow {
    lines: entry.row.line_range(),
    name: entry.record.name,
    kind: entry.record.value.kind(),
    value: entry.record.value.for_panel(),
    remarks: remarks.about(entry, panel.records).join(" · "),
  })
}

// A sentence for each reason that a line had. Blank lines go without saying.
fn skipped_texts(skipped: [Skipped]) -> List<Text> {
  Reason.all.filter_map(reason => {
    ranges =
      skipped.filter(s => s.reason == reason).map(s => rows.range_text(s.first_line, s.last_line))
    if reason == :blank or ranges.is_empty() { return none }
    "Lines skipped as {reason.text}: {ranges.join(", ")}"
  })
}

pub view AsRead(edit job: Job, survey: Survey) {
  if survey.change is not none { <h3>"The old panel"</h3> }
  <Rows panel={survey.old_panel} side={survey.first_side()} left_out={edit @job.left_out}/>
  if survey.change is some(change) {
    <h3>"The new panel"</h3>
    <Rows panel={change.new_panel} side={:new_panel} left_out={edit @job.new_left_out}/>
  }
}

view Rows(panel: Pasted, side: Side, edit left_out: List<Text>) {
  live columns = [
    data_table.column("lines", "Line", sortable: false, width: 60),
    data_table.column("name", "Name", width: 250),
    data_table.column("kind", "Type", width: 76),
    data_table.column("value", "Value", sortable: false),
  ]
  live table = data_table.table(rows_of(panel), row => row.lines, @columns, is_paged: false)
  live set_aside =
    panel.reading.unread.map(unread => unread.row).filter(row => @left_out.has(row.text))

  <p class="caption">
    "{panel.records.size.with_noun("record", "records")} in all. Compare that with the panel, since the plan can only "
    if side == :new_panel { "remove what was pasted." } else { "protect what was pasted." }
  </p>
  <data_table.Table table={@table} label="Pasted records{side.suffix}, as read" class="records">
    view cell(row, field) {
      if field == "value" {
        <div>
          <code class="record-value">{row.value}</code>
          if not row.remarks.is_empty() { <small class="remarks">{row.remarks}</small> }
        </div>
      } else {
        <code class="record-value">{@table.cell_text(row, field)}</code>
      }
    }
  </data_table.Table>
  for text in skipped_texts(panel.reading.skipped) {
    <p class="skipped">{text}</p>
  }
  for row in @set_aside key row.first_line {
    <div class="with-button left-out">
      <span>
        "Line {row.line_range()} is left out: " <code class="record-value">{row.text}</code>
      </span>
      <button
        class="small"
        aria-label="Put it back: line {row.first_line}{side.suffix}"
        on.click={@left_out.retain(text => text != row.text)}
      >
        "Put it back"
      </button>
    </div>
  }
}
