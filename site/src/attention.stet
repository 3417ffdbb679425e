// What the engineer is looking at: the part of the timeline that's in view.
import ./timeline/viewport { Viewport }
import ./workspace

var zoomed: Viewport? = none

live whole = Viewport.whole(workspace.converted.first_tick(), workspace.converted.duration())

// A change that moves the log's ends shows all of it again.
pub live viewport = if @zoomed is some(part) and part.is_part_of(@whole) { part } else { @whole }

pub fn look_at(part: Viewport) { @zoomed = part }
pub fn look_at_all() { @zoomed = none }
