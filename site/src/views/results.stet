// The tabs that show what came of the job.
import icons { Icon }
import widgets/tabs
import ../job/job { Job }
import ../job/survey { Survey }
import ./as_read { AsRead }
import ./checklist { Checklist }
import ./replacement { Replacement }
import ./routes { Routes }

table Tab     | title: Str {
  routes      | "Routes"
  as_read     | "As read"
  checklist   | "Checklist"
  replacement | "New records"
}

pub view Results(edit job: Job, survey: Survey) {
  var selected = Tab.routes

  <div class="sheet">
    <tabs.Tabs
      id="results"
      aria-label="Results"
      items={Tab.all}
      selected={@selected}
      on.select={@selected = value}
    >
      view label(tab) { {tab.title} }
    </tabs.Tabs>
    <tabs.Panel id="results" class="panel">
      match (@selected, survey.outcome) {
        (:routes, _) => <Routes job={edit @job} survey={survey}/>
        (:as_read, _) => <AsRead job={edit @job} survey={survey}/>
        (:checklist, :ready(plan)) => <Checklist plan={plan} ticks={edit @job.ticks}/>
        (:replacement, :ready(plan)) => <Replacement plan={plan}/>
        else => <Locked/>
      }
    </tabs.Panel>
  </div>
}

view Locked() {
  <div class="empty">
    <Icon name={icons.lock}/>
    <p>"There's nothing to export yet. The notice above says what's needed."</p>
  </div>
}
