import uploads
import widgets/toasts
import widgets/tooltips
import ./views/log_bar { LogBar }
import ./views/stages { Stages }
import ./views/timeline { Timeline }

view Page() {
  <uploads.DropZone
    class="page"
    on.paste={log_bar.open_pasted(event)}
    on.files={if value.first() is some(file) { log_bar.open_file(file) }}
  >
    <LogBar/>
    <main class="results"><Stages/><Timeline/></main>
    <tooltips.Tooltips/>
    <toasts.ToastList/>
  </uploads.DropZone>
}
