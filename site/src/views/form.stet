// The four things that the person tells the page.
import icons { Icon }
import uploads
import extra/code_view { CodeField, Mark }
import widgets/toasts
import ../job/change { Change }
import ../job/hints
import ../job/job { Job }
import ../job/pasted { Pasted }
import ../job/survey { Survey, Typed }
import ../job/verdict
import ./offers { Offers }

pub view Form(edit job: Job, survey: Survey) {
  <section class="form" aria-label="The move">
    <Records job={edit @job} survey={survey}/>
    <div class="part">
      <h2><span class="numeral">"2"</span>"Name the web servers"</h2>
      <div class="pair">
        <ServerField label="Old server" text={edit @job.old_server} typed={survey.from}/>
        <ServerField label="New server" text={edit @job.new_server} typed={survey.to}/>
      </div>
      if @job.old_server.is_blank()
          and hints.old_server(survey.old_panel.records, survey.domain) is some(hint) {
        <button class="link hint" on.click={@job.old_server = hint}>
          "The website is at {hint} today. Use that."
        </button>
      }
    </div>
    <Choice
      name="mail"
      no="Stays where it is"
      yes="Moves there too"
      is_yes={@job.takes_mail()}
      is_disabled={survey.domain.is_empty()}
      on.choose={@job.set_takes_mail(value)}
    >
      <span class="numeral">"3"</span>"And the mail?"
    </Choice>
    <Choice
      name="name-servers"
      no="They stay"
      yes="They change"
      is_yes={@job.changes_name_servers()}
      is_disabled={survey.domain.is_empty()}
      on.choose={@job.set_changes_name_servers(value)}
    >
      <span class="numeral">"4"</span>"And the name servers?"
    </Choice>
    if survey.change is some(change) {
      <NewPanel job={edit @job} change={change}/>
      if not change.offers.is_empty() {
        <Offers job={edit @job} offers={change.offers} domain={survey.domain}/>
      }
    }
  </section>
}

// Highlights the first line of each row that blocks the export.
fn marks_for(panel: Pasted, paste: Str) -> List<Mark> {
  faulty = panel.reading.entries.filter(entry => {
    panel.faults.any(fault => verdict.is_involved(entry.record, fault))
  })

  lines = paste.lines()
  rows = panel.unread.map(unread => unread.row) + faulty.map(entry => entry.row)
  rows.filter_map(row => {
    Mark {
      line: try Size.of(row.first_line),
      start: 0,
      end: (try lines.get(row.first_line - 1)).size,
    }
  })
}

// A part of the form that adds the files which it's given to a paste.
view PastePart(edit paste: Text, file_label: Str, heading: view(), children: view()) {
  action add_file(file: File) {
    queue if running

    text = await Files.read_text(file) else {
      toasts.show("That isn't a text file. Try a CSV export or a zone file.", kind: :error)
      return
    }

    @paste = if @paste.is_blank() { text } else { "{@paste}\n\n{text}" }
  }

  <uploads.DropZone class="part" on.files={for file in value { add_file(file) }}>
    <div class="row">
      heading()
      <uploads.FileButton class="ghost small end" on.files={for file in value { add_file(file) }}>
        <Icon name={icons.file_plus}/>{file_label}
      </uploads.FileButton>
    </div>
    children()
  </uploads.DropZone>
}

view PasteField(edit paste: Text, panel: Pasted, ...CodeField) {
  <CodeField
    indent="\t"
    marks={marks_for(panel, @paste)}
    value={edit @paste}
    // A spreadsheet copies a picture along with its cells, which the drop zone mustn't take.
    on.paste={event.stop_propagation()}
    ...
  />
}

view Records(edit job: Job, survey: Survey) {
  <PastePart paste={edit @job.paste} file_label="Add a file">
    view heading() { <h2><span class="numeral">"1"</span>"Paste the records"</h2> }
    <TextField
      label="Domain"
      placeholder="restaurant.com"
      text={edit @job.domain}
      mistake={domain_mistake(@job.domain, survey)}
    />
    if @job.domain.is_blank() and hints.domain(@job.paste) is some(hint) {
      <button class="link hint" on.click={@job.domain = hint}>
        "These look like {hint}'s. Use that."
      </button>
    }
    <PasteField
      id="paste"
      aria-label="Pasted records"
      placeholder="A panel's table, a CSV export\nor a zone file.\n\nIf there are several panels,\npaste one below another."
      panel={survey.old_panel}
      paste={edit @job.paste}
    />
  </PastePart>
}

view ServerField(label: Str, edit text: Text, typed: Typed) {
  <TextField
    label={label}
    placeholder="IP address or host name"
    text={edit @text}
    mistake={server_mistake(typed)}
  />
}

view NewPanel(edit job: Job, change: Change) {
  <TextField
    label="New name servers"
    placeholder="ns1.host.com, ns2.host.com"
    text={edit @job.name_servers}
    mistake={name_servers_mistake(change)}
  />
  <PastePart paste={edit @job.new_paste} file_label="Add its file">
    view heading() { <h3>"The new panel's records"</h3> }
    <PasteField
      id="new-paste"
      aria-label="The new panel's records"
      placeholder="Whatever the new host filled in.\n\nIf it has no records,\nleave this empty."
      panel={change.new_panel}
      paste={edit @job.new_paste}
    />
  </PastePart>
}

// A field that's still blank isn't said to be wrong.
fn domain_mistake(typed: Str, survey: Survey) -> Text? {
  if typed.is_blank() or not survey.domain.is_empty() { return none }
  "Write it like restaurant.com. A name with accents needs its xn-- form."
}

fn server_mistake(typed: Typed) -> Text? {
  if typed is :mistaken(found) and found != :blank { found.reason() } else { none }
}

fn name_servers_mistake(change: Change) -> Text? {
  if change.request is :mistaken(found) and found != :blank { found.reason() } else { none }
}

view TextField(label: Str, placeholder: Str, edit text: Text, mistake: Text?) {
  <label>
    {label}
    <input
      aria-label={label}
      placeholder={placeholder}
      autocapitalize="off"
      spellcheck="false"
      aria-invalid={mistake is not none}
      value={edit @text}
    />
    if mistake is some(reason) { <small class="danger">{reason}</small> }
  </label>
}

// A question with two answers. Its children are its heading.
view Choice(
  name: Literal,
  no: Str,
  yes: Str,
  is_yes: Bool,
  is_disabled: Bool,
  children: view(),
  on.choose: Bool,
) {
  <div class="part" role="radiogroup" aria-labelledby="{name}-heading">
    <h2 id="{name}-heading">children()</h2>
    <div class="pair">
      for answer in [false, true] key answer {
        <label class="choice">
          <input
            type="radio"
            name={name}
            disabled={is_disabled}
            checked={is_yes == answer}
            on.change={on.choose(answer)}
          />
          if answer { {yes} } else { {no} }
        </label>
      }
    </div>
  </div>
}
