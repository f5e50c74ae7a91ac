// Draws where visitors and mail go: today, after a careless move, and after the planned one.
import icons { Drawing, Icon }
import ../dns/names { Name }
import ../job/chart { Chart, Line, Scene, Stop }
import ../job/job { Job, Mark }
import ../job/survey { Survey }
import ../moving/move { Place }

const line_height = 44
const least_stop_height = 88

fn height_of(drawn: Chart) -> Int {
  max(drawn.lines.size * line_height, drawn.stops.size * least_stop_height)
}

// Lines and stops share the height evenly.
fn middle_of(index: Int, count: Int, height: Int) -> Int { (2 * index + 1) * height / (2 * count) }

fn stop_words(stop: Stop, survey: Survey) -> (Text, Text) {
  match stop {
    :old_server => ("Old server", survey.from.server()?.text() else "")
    :new_server => ("New server", survey.to.server()?.text() else "")
    :retired => ("Retired", "At the last step")
    :other(:endless) => ("Nowhere", "The aliases loop")
    :other(destination) => ("Elsewhere", destination.text())
  }
}

fn stop_icon(stop: Stop) -> Drawing {
  match stop {
    :old_server | :new_server => icons.server
    :retired => icons.archive
    :other(_) => icons.cloud
  }
}

fn caption(scene: Scene, drawn: Chart) -> Text {
  lost = drawn.lines.count(line => line.is_lost)
  match scene {
    :today => "Where the pasted records lead now. Ticked names will move."
    :careless if lost == 0 => "Switching only the website's records wouldn't misdirect any mail."
    :careless => "Switching only the website's records would misdirect {lost.with_noun("mail route", "mail routes")}."
    :planned => "Where it all leads after the checklist. Untick a name to leave it."
  }
}

pub view Routes(edit job: Job, survey: Survey) {
  var picked = Scene.planned
  live has_plan = survey.outcome is :ready(_)
  live scene = if @has_plan { @picked } else { Scene.today }
  live drawn = chart.of(survey, @scene)
  live marked = @job.marked_names(survey.domain)

  <div class="toolbar">
    <div class="segmented" role="group" aria-label="Show the routes">
      for choice in Scene.all {
        <button
          aria-pressed={@scene == choice}
          disabled={not @has_plan and choice != :today}
          on.click={@picked = choice}
        >
          {choice.title}
        </button>
      }
    </div>
    <p class="caption">{caption(@scene, @drawn)}</p>
  </div>
  <div class="chart" style.--height="{height_of(@drawn)}px">
    <ul class="lines" aria-label="Routes">
      for i, line in @drawn.lines key i {
        <LineRow
          line={line}
          survey={survey}
          is_marked={line.place is some(place) and @marked.has(place.name)}
          on.choose={if line.place is some(place) { @job.chosen[place.name] = value }}
          on.mark={
            if line.place is some(place) {
              @job.set_marked(Mark { domain: survey.domain, name: place.name }, value)
            }
          }
        />
      }
    </ul>
    <Wires drawn={@drawn}/>
    <ul class="stops" aria-hidden="true">
      for i, stop in @drawn.stops key i {
        (title, detail) = stop_words(stop, survey)
        <li
          class.own={stop is :old_server | :new_server}
          class.unused={not @drawn.lines.any(line => line.stop == stop)}
          title={detail}
        >
          <Icon name={stop_icon(stop)}/>
          <div><strong>{title}</strong><code>{detail}</code></div>
        </li>
      }
    </ul>
  </div>
  if survey.places.any(place => place.refusal is not none) {
    <Refusals places={survey.places} marked={@marked}/>
  }
}

view Refusals(places: [Place], marked: [Name]) {
  <section class="refusals" aria-labelledby="refusals-heading">
    <h3 id="refusals-heading">"These can't be retired"</h3>
    <dl>
      for place in places key place.name {
        refusal = place.refusal else continue
        <dt>{place.name}</dt>
        <dd>
          {refusal.reason()}
          if marked.has(place.name) { <strong>" You marked it, but that doesn't count."</strong> }
        </dd>
      }
    </dl>
  </section>
}

view LineRow(line: Line, survey: Survey, is_marked: Bool, on.choose: Bool, on.mark: Bool) {
  (title, detail) = stop_words(line.stop, survey)

  <li
    class="line traffic-{line.traffic.name}"
    class.lost={line.is_lost}
    class.retired={line.stop == :retired}
  >
    <span class="tick">
      if line.place is some(place) {
        <input
          type="checkbox"
          aria-label="Move {place.name}"
          checked={place.moves}
          disabled={place.is_retired or place.role == :text_alias}
          on.change={on.choose(checked)}
        />
      }
    </span>
    <Icon
      name={
        if line.is_lost {
          icons.mail_x
        } else if line.traffic == :mail {
          icons.mail
        } else {
          icons.globe
        }
      }
    />
    <span class="label" title={line.label}>{line.label}</span>
    if line.place is some(place) and (is_marked or place.refusal is none) {
      verb = if is_marked { "Take back" } else { "Retire" }
      <button class="small" aria-label="{verb} {place.name}" on.click={on.mark(not is_marked)}>
        {verb}
      </button>
    }
    <span class="track">
      for i, hop in line.hops key i { <code class="hop">{hop}</code> }
      <span class="arrival">
        if line.stop is :other(_) { {detail} } else { {title} }
        if line.is_lost { <span class="sr-only">" (by mistake)"</span> }
      </span>
    </span>
  </li>
}

view Wires(drawn: Chart) {
  live height = height_of(drawn)

  <svg class="wires" viewBox="0 0 100 {@height}" preserveAspectRatio="none" aria-hidden="true">
    for i, line in drawn.lines key i {
      stop = drawn.stops.find(line.stop) else continue
      (from, to) =
        (middle_of(i, drawn.lines.size, @height), middle_of(stop, drawn.stops.size, @height))
      <path
        class="traffic-{line.traffic.name}"
        class.lost={line.is_lost}
        class.retired={line.stop == :retired}
        d="M 0 {from} C 55 {from} 45 {to} 100 {to}"
      />
    }
  </svg>
}
