import locale
import widgets/dialog
import ../dns/names { Name }
import ../job/advice
import ../job/progress { Tick }
import ../moving/edits { Edit }
import ../moving/plan { Plan }
import ../writing/instructions
import ../writing/listing
import ../writing/panel
import ./saving { CopyButton, DownloadButton }

pub view Checklist(plan: Plan, edit ticks: List<Tick>) {
  live done = progress.done_count(plan, @ticks)

  action tick(index: Int) {
    skip if running

    if progress.wait_ends(plan, @ticks, index) is some(end) and Clock.now() < end {
      detail = "Until {locale.date_time(end)}, some servers may still use the old records. Mail could go astray if you switch before then."
      if not await dialog.confirm("Has the wait really passed?", detail, accept: "It has passed") {
        return
      }
    }

    progress.tick(edit @ticks, plan, index, Clock.now())
  }

  <div class="toolbar">
    <progress aria-label="Steps done" max={plan.steps.size} value={@done}></progress>
    <p class="tally">
      if @done == plan.steps.size {
        "All moved in. Every step is done."
      } else {
        "{@done} of {plan.steps.size} steps done. Take them in order."
      }
    </p>
    <DownloadButton
      label="Download the checklist"
      file_name="{plan.move.domain}-checklist.txt"
      text={instructions.as_text(plan, @done) + advice.as_text(plan)}
    />
  </div>
  if not plan.move.left_out.is_empty() {
    <div class="left-out">
      <p>{listing.left_out_warning}</p>
      for i, lines in plan.move.left_out key i {
        <code class="record-value">{lines.join("\n")}</code>
      }
    </div>
  }
  <ol class="steps">
    for index, step in plan.steps key index {
      phase = instructions.phase_of(plan, index)
      <li class.done={index < @done} class.next={index == @done}>
        if index == 0 or phase != instructions.phase_of(plan, index - 1) { <h3>{phase.title}</h3> }
        <div class="step">
          <label>
            <input
              type="checkbox"
              checked={index < @done}
              disabled={index > @done}
              on.change={if checked { tick(index) } else { @ticks.truncate(index) }}
            />
            <span class="title">"{index + 1}. {instructions.title(step.task, plan.move)}"</span>
          </label>
          <p>{instructions.reason(step.task, plan)}</p>
          for i, lines in instructions.rows_to_delete(step.task, plan.move) key i {
            <code class="record-value by-hand">{lines.join("\n")}</code>
          }
          if index == @done and progress.wait_ends(plan, @ticks, index) is some(end) {
            <p class="until">"The wait ends on {locale.date_time(end)}."</p>
          }
          for i, change in instructions.edits(plan, index) key i {
            <EditLine change={change} domain={plan.move.domain}/>
          }
        </div>
      </li>
    }
  </ol>
}

view EditLine(change: Edit, domain: Name) {
  fields = panel.of(change.record(), domain)

  <div class="edit" class.removal={change is :remove(_)} class.addition={change is :add(_)}>
    <strong>{change.verb()}</strong>
    <code class="name">{fields.name}</code>
    <code>{fields.kind}</code>
    <code class="value">{fields.value}</code>
    <code class="ttl">"TTL {fields.ttl}"</code>
    <span>
      if change is :add(_) {
        <CopyButton label="Copy {fields.value}" text={fields.value}/>
      }
    </span>
  </div>
}
