// The page's top bar, with each of the ways to bring in a log.
import icons { Icon }
import uploads
import extra/code_view
import widgets/dialog
import widgets/menus
import widgets/toasts
import ../samples { Sample }
import ../workspace
import ./saved_formats { SavedFormats }
import ./undoing

const huge_log_bytes = 200_000

// A new log gets a format of its own, and a revised one keeps the format that it has.
table Draft | title: Str     | accept: Str {
  new_log   | "Paste a log"  | "Convert"
  revision  | "Edit the log" | "Apply"
}

pub action open_file(file: File) {
  restart if running

  if await Files.read_bytes(file) is some(bytes) {
    // Noise on a serial line shouldn't cost the whole file.
    open_log(Files.name(file), bytes.utf8_lossy())
  } else {
    toasts.show("That file couldn't be read.", kind: :error)
  }
}

// A stray word on the clipboard isn't a log, so it takes more than one line.
pub fn open_pasted(event: TextEvent) {
  if not event.in_text_field and event.text.trim().has('\n') { open_log("Pasted log", event.text) }
}

fn open_log(name: Str, text: Str) {
  if text.is_blank() { return toasts.show("{name} is empty.", kind: :error) }
  undoing.offer("Opened “{name}”.")
  workspace.open(name, text)
}

fn open_sample(sample: Sample) {
  undoing.offer("Opened “{sample.log_title()}”.")
  workspace.open_sample(sample)
}

pub view LogBar() {
  var draft: Draft? = none

  <header>
    <h1><Icon name={icons.chart_no_axes_gantt}/>"Trace Lines to Intervals"</h1>
    <p class="log-title">{workspace.title}</p>
    <button class="ghost small" on.click={@draft = :revision}>
      <Icon name={icons.pencil}/>"Edit log"
    </button>
    <div class="row end">
      <SampleMenu/>
      <SavedFormats/>
      <uploads.FileButton
        class="ghost"
        multiple={false}
        on.files={for file in value { open_file(file) }}
      >
        <Icon name={icons.folder_open}/>"Open a file"
      </uploads.FileButton>
      <button class="primary" on.click={@draft = :new_log}>
        <Icon name={icons.clipboard_paste}/>"Paste a log"
      </button>
    </div>
  </header>
  if not workspace.is_kept {
    <p class="alert warning" role="alert">
      "This log is too large to keep, so a reload will lose it. Formats can save its setup."
    </p>
  }
  if @draft is some(draft) { <LogDialog draft={draft} on.close={@draft = none}/> }
}

view SampleMenu() {
  <menus.Menu class="ghost">
    view label() { "Samples" <Icon name={icons.chevron_down}/> }
    for sample in Sample.all {
      <menus.MenuItem aria-label={sample.title} on.click={open_sample(sample)}>
        <span class="sample">{sample.title}<small class="muted">{sample.about}</small></span>
      </menus.MenuItem>
    }
  </menus.Menu>
}

view LogDialog(draft: Draft, on.close) {
  // A dropped file or an Undo can change the open log behind the dialog.
  var original = workspace.snapshot()
  var text: Text = if draft is :revision { workspace.log } else { "" }

  fn accept() {
    match draft {
      :new_log => open_log("Pasted log", @text)
      :revision => {
        undoing.offer("Edited the log.")
        workspace.revise(@original, @text)
      }
    }

    on.close()
  }

  // A browser takes seconds to lay out a huge text in a field, so such a log is accepted at once.
  fn accept_if_huge(paste: TextEvent) {
    if not @text.is_blank() or paste.text.trim().size < huge_log_bytes { return }
    paste.prevent_default()
    @text = paste.text
    accept()
  }

  // A stray click outside mustn't throw away what's been typed.
  <dialog.AlertDialog class="log-dialog" aria-label={draft.title} on.close={on.close()}>
    <form on.submit={accept()}>
      <h2>{draft.title}</h2>
      <p class="muted">
        "Each line needs a time, a task and an event word, in any order. The log never leaves this browser."
      </p>
      <code_view.CodeField
        aria-label="Log text"
        autofocus
        indent="\t"
        placeholder="1040 nav start"
        value={edit @text}
        on.paste={accept_if_huge(event)}
        // Escape frees the Tab key here, so it mustn't close the dialog as well.
        on.keydown.escape={event.prevent_default()}
      />
      <p class="muted">"To leave the field by keyboard, press Escape and then Tab."</p>
      <footer>
        <button type="button" on.click={on.close()}>"Cancel"</button>
        <button class="primary" disabled={@text.is_blank()}>{draft.accept}</button>
      </footer>
    </form>
  </dialog.AlertDialog>
}
