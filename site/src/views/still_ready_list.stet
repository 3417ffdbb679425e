// The tasks that were still waiting to start when the log ended.
import ../workspace

pub view StillReadyList() {
  if not workspace.converted.still_ready.is_empty() {
    <ul class="still-ready" aria-label="Still ready when the log ends">
      for ready in workspace.converted.still_ready key ready.line row_height 24 {
        <li class="warning">
          "{ready.task} has been ready since line {ready.line}, with no start after it."
        </li>
      }
    </ul>
  }
}
