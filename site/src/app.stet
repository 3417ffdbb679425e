// The page's frame, with the setup beside the results, or below them on a narrow screen.
import uploads
import extra/panes { Pane, Panes }
import widgets/toasts
import widgets/tooltips
import ./views/clock_settings { ClockSettings }
import ./views/deadline_settings { DeadlineSettings }
import ./views/details { Details }
import ./views/field_marker { FieldMarker }
import ./views/inspector { Inspector }
import ./views/log_bar { LogBar }
import ./views/pairing_settings { PairingSettings }
import ./views/stages { Stages }
import ./views/still_ready_list { StillReadyList }
import ./views/timeline { Timeline }
import ./views/word_mapper { WordMapper }
import ./workspace

const layout = [
  Pane { label: "Setup", size: 400, least: 330 },
  Pane { label: "Results", least: 480 },
]

const wide_screen = "(min-width: 900px)"

var is_wide = Window.matches_media(wide_screen)

task follow_window {
  loop {
    await Window.wait_for(["resize"])
    @is_wide = Window.matches_media(wide_screen)
  }
}

view Page() {
  <uploads.DropZone
    class="page"
    class.fills-window={@is_wide}
    on.paste={log_bar.open_pasted(event)}
    on.files={if value.first() is some(file) { log_bar.open_file(file) }}
  >
    <LogBar/>
    <main>
      if @is_wide {
        <Panes panes={layout}>
          view pane(index) {
            if index == 0 { <Setup/> } else { <Results/> }
          }
        </Panes>
      } else {
        <Results/>
        <Setup/>
      }
    </main>
    <tooltips.Tooltips/>
    <toasts.ToastList/>
  </uploads.DropZone>
}

view Setup() {
  <div class="setup">
    <FieldMarker/><WordMapper/><ClockSettings/><PairingSettings/><DeadlineSettings/>
  </div>
}

view Results() {
  <div class="results">
    <Stages/>
    if workspace.converted.trace.jobs.is_empty() {
      <div class="empty"><h2>"No jobs yet"</h2><p>{next_step()}</p></div>
      <StillReadyList/>
    } else {
      <Timeline/>
      <Inspector/>
      <Details/>
    }
  </div>
}

fn next_step() -> Text {
  if workspace.format.missing_roles().first() is some(role) {
    "In step 1, click the field that holds the {role.name}."
  } else if workspace.converted.lines.all(line => line.time is none) {
    "No line has a readable time. Check the time field in step 1, and how it's written in step 3."
  } else if workspace.converted.lines.any(line => line.kind is :damaged(:unreadable(_))) {
    "The events lack a field that's marked. Check the marks in step 1."
  } else if workspace.converted.lines.any(line => line.kind is :damaged(:named_twice(_))) {
    "The events have a marked field's name twice, so they count as damaged. Check the marks in step 1."
  } else {
    "In step 2, say which words mean start, pause, resume and finish."
  }
}
