// Draws where visitors and mail go: today, after a careless move, and after the planned one.
import icons { Icon }
import ../job/chart { Chart, Line, Scene, Stop }
import ../job/job { Job }
import ../job/survey { Survey }

const line_height = 44
const least_stop_height = 88

fn height_of(drawn: Chart) -> Int {
  max(drawn.lines.size * line_height, drawn.stops.size * least_stop_height)
}

// Lines and stops share the height evenly.
fn middle_of(index: Int, count: Int, height: Int) -> Int { (2 * index + 1) * height / (2 * count) }

fn stop_words(stop: Stop, survey: Survey) -> (Text, Text) {
  match stop {
    :old_server => ("Old server", survey.from.server()?.text() else "")
    :new_server => ("New server", survey.to.server()?.text() else "")
    :other(:endless) => ("Nowhere", "The aliases loop")
    :other(destination) => ("Elsewhere", destination.text())
  }
}

fn caption(scene: Scene, drawn: Chart) -> Text {
  lost = drawn.lines.count(line => line.is_lost)
  match scene {
    :today => "Where the pasted records lead now. Ticked names will move."
    :careless if lost == 0 => "Switching only the website's records wouldn't misdirect any mail."
    :careless => "Switching only the website's records would misdirect {lost.with_noun("mail route", "mail routes")}."
    :planned => "Where it all leads after the checklist. Untick a name to leave it."
  }
}

pub view Routes(edit job: Job, survey: Survey) {
  var picked = Scene.planned
  live has_plan = survey.outcome is :ready(_)
  live scene = if @has_plan { @picked } else { Scene.today }
  live drawn = chart.of(survey, @scene)

  <div class="toolbar">
    <div class="segmented" role="group" aria-label="Show the routes">
      for choice in Scene.all {
        <button
          aria-pressed={@scene == choice}
          disabled={not @has_plan and choice != :today}
          on.click={@picked = choice}
        >
          {choice.title}
        </button>
      }
    </div>
    <p class="caption">{caption(@scene, @drawn)}</p>
  </div>
  <div class="chart" style.--height="{height_of(@drawn)}px">
    <ul class="lines" aria-label="Routes">
      for i, line in @drawn.lines key i {
        <LineRow
          line={line}
          survey={survey}
          on.choose={if line.place is some(place) { @job.chosen[place.name] = value }}
        />
      }
    </ul>
    <Wires drawn={@drawn}/>
    <ul class="stops" aria-hidden="true">
      for i, stop in @drawn.stops key i {
        (title, detail) = stop_words(stop, survey)
        <li
          class.own={stop is not :other(_)}
          class.unused={not @drawn.lines.any(line => line.stop == stop)}
          title={detail}
        >
          <Icon name={if stop is :other(_) { icons.cloud } else { icons.server }}/>
          <div><strong>{title}</strong><code>{detail}</code></div>
        </li>
      }
    </ul>
  </div>
}

view LineRow(line: Line, survey: Survey, on.choose: Bool) {
  (title, detail) = stop_words(line.stop, survey)

  <li class="line traffic-{line.traffic.name}" class.lost={line.is_lost}>
    <span class="tick">
      if line.place is some(place) {
        <input
          type="checkbox"
          aria-label="Move {place.name}"
          checked={place.moves}
          on.change={on.choose(checked)}
        />
      }
    </span>
    <Icon
      name={
        if line.is_lost {
          icons.mail_x
        } else if line.traffic == :mail {
          icons.mail
        } else {
          icons.globe
        }
      }
    />
    <span class="label" title={line.label}>{line.label}</span>
    <span class="track">
      for i, hop in line.hops key i { <code class="hop">{hop}</code> }
      <span class="arrival">
        if line.stop is :other(_) { {detail} } else { {title} }
        if line.is_lost { <span class="sr-only">" (by mistake)"</span> }
      </span>
    </span>
  </li>
}

view Wires(drawn: Chart) {
  live height = height_of(drawn)

  <svg class="wires" viewBox="0 0 100 {@height}" preserveAspectRatio="none" aria-hidden="true">
    for i, line in drawn.lines key i {
      stop = drawn.stops.find(line.stop) else continue
      (from, to) =
        (middle_of(i, drawn.lines.size, @height), middle_of(stop, drawn.stops.size, @height))
      <path
        class="traffic-{line.traffic.name}"
        class.lost={line.is_lost}
        d="M 0 {from} C 55 {from} 45 {to} 100 {to}"
      />
    }
  </svg>
}
