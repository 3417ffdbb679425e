import uploads
import widgets/toasts
import ./views/log_bar { LogBar }
import ./views/stages { Stages }

view Page() {
  <uploads.DropZone
    class="page"
    on.paste={log_bar.open_pasted(event)}
    on.files={if value.first() is some(file) { log_bar.open_file(file) }}
  >
    <LogBar/>
    <main class="results"><Stages/></main>
    <toasts.ToastList/>
  </uploads.DropZone>
}
