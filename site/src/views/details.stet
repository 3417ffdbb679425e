// The tables below the timeline, and the menu that exports them.
import browser
import icons { Icon }
import widgets/menus
import widgets/tabs
import widgets/toasts
import ../report/exports { Export, exports_at, file_ending, label_of }
import ../workspace
import ./gap_table { GapTable }
import ./job_table { JobTable }
import ./line_table { LineTable }
import ./summary_table { SummaryTable }

table Tab | label: Str {
  summary | "Summary"
  jobs    | "Jobs"
  gaps    | "Gaps"
  lines   | "Lines"
}

var shown = Tab.summary

pub view Details() {
  <section aria-label="Details">
    <header>
      <tabs.Tabs
        id="details"
        aria-label="Tables"
        items={Tab.all}
        selected={@shown}
        on.select={@shown = value}
      >
        view label(tab) { {tab.label} }
      </tabs.Tabs>
      <ExportMenu/>
    </header>
    <tabs.Panel id="details" class="panel">
      match @shown {
        :summary => <SummaryTable/>
        :jobs => <JobTable/>
        :gaps => <GapTable/>
        :lines => <LineTable/>
      }
    </tabs.Panel>
  </section>
}

view ExportMenu() {
  <menus.Menu class="small export">
    view label() { <Icon name={icons.download}/>"Export" }
    for at, kind in exports_at(workspace.format.rate) key at {
      <menus.MenuItem on.click={download(kind)}>"{label_of(kind)} (CSV)"</menus.MenuItem>
    }
    <menus.MenuItem on.click={copy_jobs()}>"Copy the jobs"</menus.MenuItem>
  </menus.Menu>
}

fn written(kind: Export) -> Text { kind.write(workspace.converted, workspace.format.deadlines) }

fn download(kind: Export) {
  name = "{workspace.title.cut_last('.').0}-{file_ending(kind)}".replace(" ", "-")
  Files.download(File([written(kind)], name))
}

action copy_jobs() {
  skip if running

  if await Clipboard.write(written(:jobs)) {
    toasts.show("Copied the jobs as CSV.", kind: :success)
  } else {
    toasts.show("This browser wouldn't copy them.", kind: :error)
  }
}
