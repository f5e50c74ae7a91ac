// The verdict, and whatever has to be mended before there's a plan.
import icons { Drawing, Icon }
import ../job/job { Job }
import ../job/pasted { Pasted, Side }
import ../job/survey { Survey }
import ../job/verdict { Tone }
import ../reading/rows { Row }

fn icon_for(tone: Tone) -> Drawing {
  match tone {
    :waiting => icons.package_open
    :blocked => icons.octagon_x
    :caught => icons.mail_warning
    :clear => icons.mail_check
  }
}

pub fn lines_text(rows: [Row]) -> Text {
  numbers = rows.map(row => "{row.first_line}").join(", ")
  if rows.size == 1 { "Line {numbers}" } else { "Lines {numbers}" }
}

fn span_text(row: Row) -> Text {
  if row.first_line == row.last_line { "Line {row.first_line}" } else { "Lines {row.line_range()}" }
}

pub view Banner(edit job: Job, survey: Survey) {
  live said = verdict.of(survey.outcome)

  <div class="banner tone-{@said.tone.name}" tabindex="-1">
    <span class="stamp"><Icon name={icon_for(@said.tone)}/></span>
    <div role="status">
      <h2>{@said.headline}</h2>
      <p>{@said.detail}</p>
    </div>
    if survey.outcome is :blocked(:needs_mending) {
      <ul class="mending">
        <Mending panel={survey.old_panel} side={survey.first_side()} left_out={edit @job.left_out}/>
        if survey.change is some(change) {
          <Mending panel={change.new_panel} side={:new_panel} left_out={edit @job.new_left_out}/>
        }
      </ul>
    }
  </div>
}

view Mending(panel: Pasted, side: Side, edit left_out: List<Text>) {
  for unread in panel.unread key unread.row.first_line {
    <li>
      <strong>{span_text(unread.row)}{side.suffix}</strong>
      <div><p>{unread.reason()}</p><code>{unread.row.text}</code></div>
      <button
        class="small"
        aria-label="Leave it out: line {unread.row.first_line}{side.suffix}"
        on.click={@left_out.push(unread.row.text)}
      >
        "Leave it out"
      </button>
    </li>
  }
  for i, fault in panel.faults key i {
    involved = panel.reading.entries.filter(entry => verdict.is_involved(entry.record, fault))
    <li>
      <strong>{lines_text(involved.map(entry => entry.row))}{side.suffix}</strong>
      <p>{verdict.fault_text(fault)}</p>
    </li>
  }
}
