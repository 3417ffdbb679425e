// Formats that are saved in this browser by name, to use on a customer's next log.
import icons { Icon }
import json { Json }
import storage
import widgets/menus
import widgets/toasts
import ../reading/log_format { LogFormat }
import ../workspace
import ./undoing

data Library { formats: Map<Text, LogFormat> = Map() }
Library is Json

live library = storage.slot("formats", Library {})

// Saves a format under a name, or removes it with none. Returns the one that had the name before.
fn put(name: Str, format: LogFormat?) -> LogFormat? {
  @library.change(saved => {
    earlier = saved.formats.swap_remove(name)
    if format is some(next) { saved.formats[name] = next }
    earlier
  })
}

action save(name: Text) {
  overlap if running

  earlier = put(name, workspace.format)
  if earlier is not none and await toasts.show_with_button("Replaced “{name}”.", "Undo") {
    _ = put(name, earlier)
  }
}

action delete(name: Text) {
  overlap if running

  earlier = put(name, none)
  if await toasts.show_with_button("Deleted “{name}”.", "Undo") { _ = put(name, earlier) }
}

fn use(name: Str) {
  format = @library.value.formats.get(name) else return
  undoing.offer("Used “{name}”.")
  workspace.use_format(format)
  menus.close_popover()
}

pub view SavedFormats() {
  live names = @library.value.formats.keys().sorted_by(name => name.lower_ascii())

  <menus.Popover class="ghost" popup_label="Saved formats">
    view label() { <Icon name={icons.bookmark}/>"Formats" }
    <div class="stack">
      if @names.is_empty() {
        <p class="muted">
          "Save the five steps under a customer's name, and use them on their next log."
        </p>
      }
      for name in @names {
        <div class="saved">
          <span>{name}</span>
          <button class="small" aria-label="Use {name}" on.click={use(name)}>"Use"</button>
          <button class="ghost icon small" aria-label="Delete {name}" on.click={delete(name)}>
            <Icon name={icons.trash}/>
          </button>
        </div>
      }
      <SaveForm/>
    </div>
  </menus.Popover>
}

view SaveForm() {
  var name = ""

  <form
    on.submit={
      save(@name.trim())
      @name = ""
    }
  >
    <input aria-label="Name for this format" placeholder="Name for this format" value={edit @name}/>
    <button disabled={@name.is_blank()}>"Save"</button>
  </form>
}
