import icons { Icon }
import site
import storage
import widgets/dialog
import widgets/menus
import widgets/toasts
import ./job/examples { Example }
import ./job/job { Job }
import ./job/survey
import ./views/advice_list { AdviceList }
import ./views/banner { Banner }
import ./views/form { Form }
import ./views/results { Results }
import ./views/welcome { Welcome }

const config = site.Config { base: "./" }

live saved = storage.slot("job", Example.trattoria.job(), on.outside_change: catch_up())
var current = @saved.value
live surveyed = survey.of(@current)

fn catch_up() { @current = @saved.value }

task save {
  restart on @current

  if @current != @saved.value { @saved.set(@current) }
}

fn is_example(job: Job) -> Bool { Example.all.any(example => example.job().paste == job.paste) }

fn has_entries(job: Job) -> Bool {
  job != Job {} and not Example.all.any(example => example.job() == job)
}

// Undo replaces a move too, so it can be undone if that move had been worked on.
action replace_job(next: Job, notice: Text) {
  overlap if running

  var previous = replace(edit @current, next), said = notice
  while has_entries(previous) {
    if not await toasts.show_with_button(said, "Undo") { return }
    previous = replace(edit @current, previous)
    said = "Your earlier move replaced this one."
  }
}

view Page() {
  <Masthead/>
  <main class="workbench">
    <Form job={edit @current} survey={@surveyed}/>
    <section class="results" aria-label="The plan">
      <Banner job={edit @current} survey={@surveyed}/>
      if @surveyed.old_panel.reading.is_empty() {
        <Welcome/>
      } else {
        <Results job={edit @current} survey={@surveyed}/>
      }
      if @surveyed.outcome is :ready(plan) { <AdviceList plan={plan}/> }
    </section>
  </main>
  <dialog.ConfirmDialog/>
  <toasts.ToastList/>
}

view Masthead() {
  <header class="masthead">
    <span class="logo"><Icon name={icons.truck}/></span>
    <hgroup>
      <h1>"Domain Records Moving Day"</h1>
      <p>"Move the restaurant's website without losing its email."</p>
    </hgroup>
    <div class="row end">
      if is_example(@current) { <span class="badge wide-only">"This is an example"</span> }
      <menus.Menu>
        view label() { "Examples" <Icon name={icons.chevron_down}/> }
        for example in Example.all {
          <menus.MenuItem
            aria-label={example.title}
            on.click={replace_job(example.job(), "The example replaced your move.")}
          >
            <span class="example">{example.title}<small>{example.about}</small></span>
          </menus.MenuItem>
        }
      </menus.Menu>
      <button class="primary" on.click={replace_job(Job {}, "Your move was cleared.")}>
        "Start a new move"
      </button>
    </div>
  </header>
}
