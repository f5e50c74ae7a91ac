// The verdict, and whatever has to be mended before there's a plan.
import icons { Drawing, Icon }
import ../job/job { Job }
import ../job/survey { Survey }
import ../job/verdict { Tone }
import ../reading/rows { Row }

fn icon_for(tone: Tone) -> Drawing {
  match tone {
    :waiting => icons.package_open
    :blocked => icons.octagon_x
    :caught => icons.mail_warning
    :clear => icons.mail_check
  }
}

pub fn lines_text(rows: [Row]) -> Text {
  numbers = rows.map(row => "{row.first_line}").join(", ")
  if rows.size == 1 { "Line {numbers}" } else { "Lines {numbers}" }
}

fn span_text(row: Row) -> Text {
  if row.first_line == row.last_line { "Line {row.first_line}" } else { "Lines {row.line_range()}" }
}

pub view Banner(edit job: Job, survey: Survey) {
  live said = verdict.of(survey.outcome)

  <div class="banner tone-{@said.tone.name}" tabindex="-1">
    <span class="stamp"><Icon name={icon_for(@said.tone)}/></span>
    <div role="status">
      <h2>{@said.headline}</h2>
      <p>{@said.detail}</p>
    </div>
    if survey.outcome is :blocked(:needs_mending) { <Mending job={edit @job} survey={survey}/> }
  </div>
}

view Mending(edit job: Job, survey: Survey) {
  <ul class="mending">
    for unread in survey.unread key unread.row.first_line {
      <li>
        <strong>{span_text(unread.row)}</strong>
        <div><p>{unread.reason()}</p><code>{unread.row.text}</code></div>
        <button
          class="small"
          aria-label="Leave it out: line {unread.row.first_line}"
          on.click={@job.left_out.push(unread.row.text)}
        >
          "Leave it out"
        </button>
      </li>
    }
    for i, fault in survey.faults key i {
      involved = survey.reading.entries.filter(entry => verdict.is_involved(entry.record, fault))
      <li>
        <strong>{lines_text(involved.map(entry => entry.row))}</strong>
        <p>{verdict.fault_text(fault)}</p>
      </li>
    }
  </ul>
}
