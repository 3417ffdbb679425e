// The tables below the timeline, and the menu that exports them.
import browser
import icons { Icon }
import widgets/menus
import widgets/tabs
import widgets/toasts
import ../report/exports { Export, write_microseconds }
import ../rules/clock { Rate }
import ../workspace
import ./gap_table { GapTable }
import ./job_table { JobTable }
import ./line_table { LineTable }
import ./summary_table { SummaryTable }

table Tab | label: Str {
  summary | "Summary"
  jobs    | "Jobs"
  gaps    | "Gaps"
  lines   | "Lines"
}

var shown = Tab.summary

pub view Details() {
  <section aria-label="Details">
    <header>
      <tabs.Tabs
        id="details"
        aria-label="Tables"
        items={Tab.all}
        selected={@shown}
        on.select={@shown = value}
      >
        view label(tab) { {tab.label} }
      </tabs.Tabs>
      <ExportMenu/>
    </header>
    <tabs.Panel id="details" class="panel">
      match @shown {
        :summary => <SummaryTable/>
        :jobs => <JobTable/>
        :gaps => <GapTable/>
        :lines => <LineTable/>
      }
    </tabs.Panel>
  </section>
}

view ExportMenu() {
  <menus.Menu class="small export">
    view label() { <Icon name={icons.download}/>"Export" }
    for kind in Export.all {
      <menus.MenuItem on.click={download(kind)}>"{kind.label} (CSV)"</menus.MenuItem>
    }
    if workspace.format.rate is some(rate) {
      <menus.MenuItem on.click={download_microseconds(rate)}>
        "Jobs in microseconds (CSV)"
      </menus.MenuItem>
    }
    <menus.MenuItem on.click={copy_jobs()}>"Copy the jobs"</menus.MenuItem>
  </menus.Menu>
}

fn download(kind: Export) {
  save_csv(kind.name, kind.write(workspace.converted, workspace.format.deadlines))
}

fn download_microseconds(rate: Rate) {
  save_csv(
    "jobs in microseconds",
    write_microseconds(workspace.converted, workspace.format.deadlines, rate),
  )
}

fn save_csv(subject: Str, text: Str) {
  name = "{workspace.title.cut_last('.').0} {subject}.csv".replace(" ", "-")
  Files.download(File([text], name))
}

action copy_jobs() {
  skip if running

  if await Clipboard.write(Export.jobs.write(workspace.converted, workspace.format.deadlines)) {
    toasts.show("Copied the jobs as CSV.", kind: :success)
  } else {
    toasts.show("This browser wouldn't copy them.", kind: :error)
  }
}
