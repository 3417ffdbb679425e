// The second step, in which the engineer says what each of the log's event words means.
import ../reading/lines { count_words }
import ../reading/log_format { Meaning }
import ../workspace
import ./step { Step }
import ./wording { counted }

pub view WordMapper() {
  live counts = count_words(workspace.converted.lines, workspace.format)
  live unmapped = @counts.keys().filter(word => not workspace.format.words.has(word))

  <Step number={2} title="Map the words">
    if @counts.is_empty() {
      <p class="muted">"The event words are listed here once the lines can be read."</p>
    } else {
      <div class="words">
        for word in @counts.keys() row_height 34 {
          <Word word={word} count={@counts.get(word) else 0}/>
        }
      </div>
    }
    if not @unmapped.is_empty() {
      <p class="unmapped warning">
        "{counted(@unmapped.size, "word")} to map. Until then, those lines count as lost events. "
        <button class="link" on.click={workspace.ignore_words(@unmapped)}>"Ignore them"</button>
      </p>
    }
    <label
      class="setting"
      data-tip="A line with any of these marks a gap. Put commas between them."
    >
      "Phrases for a loss"
      <input value={workspace.format.loss_phrases} on.change={workspace.set_loss_phrases(value)}/>
    </label>
  </Step>
}

view Word(word: Str, count: Int) {
  live label = if word.is_empty() { "(no word)" } else { "{word}" }
  live meaning: Meaning? = workspace.format.words.get(word)

  <div class="word setting">
    <span><code>{@label}</code><small class="muted">" × {count.with_commas()}"</small></span>
    <select
      aria-label="Meaning of {@label}"
      class.unset={@meaning is none}
      value={@meaning}
      on.change={workspace.map_word(word, value)}
    >
      <option value="">"Not mapped"</option>
      for choice in Meaning.all { <option value={choice.name}>{choice.label}</option> }
    </select>
  </div>
}
