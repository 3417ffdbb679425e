# Trace Lines to Intervals

A web page that turns a customer's raw task log into clean running intervals. It unwraps the tick counter, pairs the events into jobs, subtracts nested interruptions, and marks the stretches where events were lost. It has no server, so a log never leaves the browser.

It's written in Stet, whose pages are experimental, and has only been tried in Chromium.

    stet run --watch    # serves it at http://127.0.0.1:8080
    stet test           # the page tests need Chromium
    stet prove

## Using it

Paste a log anywhere on the page, drop a file on it, or pick one of the four made-up samples. The page guesses the format, and you check it in five steps.

1. **Mark the fields.** Click the time, the task and the event, and a processor or a sequence number if there is one.
2. **Map the words** to ready, start, pause, resume and finish, or ignore them. A log needn't have ready lines.
3. **Unwrap the clock.** Say how times are written, where the counter wraps, and the longest silence that the log can have. That's a whole number of ticks, 1 or more, and may be left blank. The step shows the limit in force, and the longest step that it believed, with its line. To get timings in microseconds, also give the ticks per second.
4. **Pair the events.** This needs a change if the scheduler logs a switch in two lines, or a resume after each interruption.
5. **Set the deadlines.** A task's deadline is a whole number of ticks, 1 or more, or blank for none. Anything else is refused, and the deadline stays.

Click a job or a gap in the timeline to see its ticks and its lines. Export writes the jobs, the running intervals or the summary as CSV, with an incomplete job's timings left blank. Formats saves the five steps in this browser, for that customer's next log. A format keeps its deadlines by task name, even for tasks that the open log lacks. Opening or editing a log, using a saved format and changing the separator can each be undone for ten seconds. The open log outlasts a reload if it fits in the tab's storage, which is about 5 MB. While it doesn't, the page warns that a reload will lose it.

A job **waits** while it's paused or interrupted. That's the spec's "paused". The export also splits it into `paused`, by a pause event, and `interrupted`, by another task. The time before its start is its delay, and no part of its length.

## How a line is read

A time in one of these forms is read whole and exactly, or not at all. An event whose time can't be read is damaged.

| The time | With lines split at "Spaces and punctuation" |
|-|-|
| `00:00:01.234,100`, as Zephyr writes it | One field, guessed as ticks of 1 µs. A coarser setting can't read it |
| `12:30:05:100`, with three digits last, or `12:30:05,250` | One field, guessed as ticks of 1 ms. It can't be read as decimal or hexadecimal ticks |
| `6,100`, with one to three digits before a comma and three after it | It may be one number or two fields, so no part of it can be read as a time. A part can still be a task or a processor. A name such as `cpu0` before the comma isn't a number |
| Any other in four or more parts between colons, such as `0:23:59:59.000` or `12:30:06:90` | Neither it nor a part of it can be read. No other separator reads it either |

A field has a name if it's the value in `name=value`, or in JSON's `"name": value`. A `name=` that's followed by another `name=`, or by the line's end, is empty, just as `name=""` is. So is a `"name":` that's followed by a comma. A value may be padded, as in `t=   10` or `t = 10`. An arrow that stands apart, as in `task=nav => start`, leaves the value before it alone.

A line is damaged if the name of a marked field comes twice in it, and any of its fields is a word that's mapped to an event or a loss, as in `t=20 task=nav t=95 task=nav ev=finish`. Other names may repeat.

An ignored line is damaged if one of its unmarked fields is a word that's mapped to an event or a loss, as in `12 Tmr Svc start` with `Svc` ignored. Other ignored lines tell the time and cost nothing.

A word's meaning is guessed from its last part only if the part just before that is task, job, thread, isr, irq, ev, evt or event, in upper or lower case. So `TASK_START` is guessed, while `NOT_READY`, `WAIT_BEGIN` and `OS_START` start out unmapped. A saved format keeps its words, even those that an earlier version guessed, so check them in step 2.

## Responses and deadlines

A **ready** line says that a task has been asked to run. It's an event's line, so it can be damaged or run into another. For the pairing it only tells the time: it takes no processor, opens no job and contradicts nothing.

- A ready that comes while its task is paused is only a wake-up, and belongs to no job. A task counts as paused from a pause to its next start, resume or finish, even across a gap.
- A job's ready is its task's first other ready line, on any processor, after the previous job's first line and before this job's start. It may come while that previous job is unfinished. For a task's first job, the search begins with the log. If step 4 makes one name on two processors two tasks, each has only its own processor's ready lines.
- A ready that's still waiting when the log ends makes no job. The Summary names its task and line, but a task with no job gets no row.
- A job's **delay** runs from its ready to its start, and its **response** from its ready to its finish.
- A job has those only if it's complete, has a ready, and no gap lies between its task's previous start and its own finish, since such a gap may hide an earlier ready. If the log has no earlier start of that task, any gap before the finish counts. Otherwise its ready, delay and response are blank, and inspecting it says why.

If its task has a deadline, a job has a verdict.

| The job | Its verdict |
|-|-|
| Has a response that's at most the deadline | met |
| Has a longer response | missed |
| Has no response, but is complete, and its length alone is longer than the deadline | missed |
| Any other | unknown |

The jobs' export ends with `ready`, `delay`, `response`, `deadline` and `verdict`, and the summary's with `most_delay`, `most_response`, `deadline`, `met`, `missed` and `unknown`. Without a deadline, that column and those after it are blank. The tables show these where there's something to show, and a job's `ready` is under Columns. Jobs can be filtered by verdict, and a task's worst response in the Summary leads to its job.

The timeline draws a delay as a strip along the foot of its task's lane, and marks a missed job with a triangle that's the same size at any zoom. With over 12 wraps in view, each is only a notch at the top.

## Microseconds

"Ticks per second" in step 3 is the clock's **rate**: a whole number, 1 or more, or blank. Anything else is refused, and the rate stays. It's never guessed, even where times are in seconds, so a new log starts with it blank. A reload and a saved format keep it, and older formats open with it blank. The rate changes no job's ticks, status or verdict, and no gap. Deadlines, the tables, the timeline and the other exports stay in ticks.

With a rate, inspecting a job also shows its figures in microseconds, and Export offers "Jobs in microseconds". That has the rows of the jobs' export, in the same order, with the columns `task,job,status,length_us,running_us,waiting_us,paused_us,interrupted_us,delay_us,response_us,verdict,first_line,last_line,reason`.

- A timing's true time is its ticks times 1,000,000, divided by the rate. Its figure is a whole number that's less than 1 µs from that. A timing that's blank in ticks has no figure.
- A job's figures add up exactly, as its ticks do: paused and interrupted to waiting, running and waiting to the length, and the delay and the length to the response.
- So they can't all be rounded to the nearest. Running, length and response are, with a half going up. The other four are differences of rounded times, so the same ticks can come out 1 µs apart in two jobs.
- If any of a job's true times is over 1,000,000,000,000,000 µs, all of its figures are blank, and its reason is "too long to convert". Its status and verdict stay. An incomplete job has no timings, so it keeps its own reason however long it is.

## The rules, and what's proved

The proofs begin once a line has been split into fields, and end at the rows of the tables and exports. So these jobs are only tested, for every rule below:

- **Reading a line:** splitting it, and reading its time, task, processor and sequence number. If one is misread, the rules hold of what was read, and the timings can still be wrong. "Less than 1 µs" is measured from the ticks that were read, at the rate that was typed. That includes the rules above for times, for empty names and for guessing words.
- **The page:** passing on the settings, deadlines and rate that were typed, drawing the results, and writing the rows as CSV. The CSV puts a ' before a cell that a spreadsheet might run or change, such as a task called `007` or a tick of 16 digits.

These are proved of every result that the timeline, the timings and the exports can be made from. They're the claims in site/src/rules/trace.stet.

- No tick on one processor is credited to two jobs.
- No job that's marked complete overlaps a gap.
- A complete job's running, paused and interrupted ticks add up exactly to its length.
- A job's delay, running and waiting ticks add up exactly to its response.
- No response reaches across a gap.

These are proved too, unless the conversion stops with a panic.

| What's proved | What's only tested |
|-|-|
| **Lines.** A line that has a time, or a mapped word in its event field, is read as that word's event or as a loss, unless its word is to be ignored | Noticing a loss phrase, a second event, or a missing task, processor or sequence number |
| **Damage.** A line that has a marked field's name twice and an event's or a loss's word is read as a loss, and so is an ignored one with such a word in an unmarked field. So no complete job and no response reaches across either | Finding the fields, their names and which are marked. That other ignored lines cost nothing, and that other names may repeat |
| **Losses.** No complete job and no response reaches across a line that's read as a reported loss, as damaged or as unmapped. Nor does one reach across a skipped sequence number, a fall of the clock or a step that's too long, as the next section defines those | Which sequence numbers may return to 0. Noticing a contradiction, leaving out the jobs beside a jump, and just where each gap is drawn |
| **The clock.** Unwrapped ticks never go back, and such a fall or step is marked as a jump. Any step that isn't a jump takes the fewest ticks that get the counter from one reading to the next | That nothing else is marked as a jump, the length that a gap's reason gives, and that each event gets its own line's tick |
| **A wrong time.** With the longest silence blank, one wrong reading never adds a period. Either it makes a jump, or the readings on each side of it are as far apart as they'd be without it | That a complete job's length follows from that |
| **Totals.** A job's intervals cover it with no holes, and each of its totals is the sum of its intervals of that kind | Which lines belong to a job, and which job runs when |
| **Ready lines.** A ready line is never paired as a start, pause, resume or finish. Giving the jobs their readies changes no job's ends, status or intervals, and no gap | That the whole result is the same as with that line ignored, unless ignoring it would make it damaged |
| **A job's ready.** The search never gives a job another task's ready. A complete job keeps the one that's found unless a gap lies between its task's previous start and its own finish | That the search is given just the events' lines, each under its own task. That it finds the right ready and previous start, and leaves out wake-ups. Which readies are still waiting at the end |
| **Verdicts.** A verdict follows the table above. Only a job with a response is called met, and an incomplete one is always unknown | That a deadline changes no job's ticks or status |
| **Microseconds.** Every figure is less than 1 µs from its true time, none is negative, and a job's figures add up. A complete job has them unless it's too long to convert. The arithmetic can't overflow | That running, length and response are the nearest whole numbers |
| **The rate.** It changes no job's ticks, status or verdict, and no gap, so long as it's taken out of the format before the log is converted | That the page does take it out |
| **The jobs' table and export.** Each job has one row, with its task, number, status, start, end and lines. A complete job's row has its running, paused and interrupted ticks, and running and waiting add up to its length. An incomplete job's has a reason and no timings. Each row has its job's ready, delay, response and verdict, and its task's deadline, or blanks where there are none | The reason's wording |
| **"Jobs in microseconds".** It has the rows of the jobs' export in the same order, with the same task, number, status, verdict and lines. A row with a true time over 1,000,000,000,000,000 µs has no figures, and says that it's too long to convert. Any other has the same reason and blanks as in ticks, and figures that add up and are less than 1 µs from their true times | |
| **The intervals' export.** It has each running interval once and nothing else, in order of time, and no tick of a processor is in two rows. An incomplete job's intervals have no count of ticks | |
| **The summary.** It has one row for each task, and counts every job as complete or left out. Its totals, minimums, means and maximums are those of that task's complete jobs alone, and its counts of verdicts are those of all its jobs | |

### What's only tested

Besides what's named above, that's guessing a format, and that nothing panics. Nor is it proved that a sound job does get marked complete, or get a response: code that called every job incomplete, or found no ready, would keep all of the rules above.

- rules/scheduler.tests compares the pairing with a scheduler that's played tick by tick, on whole logs, with reported losses, and with switches in two lines, given enough slack and too little. It also drops each line in turn, with no slack. Every complete job then has to have its true ticks. Where step 4 allows a resume with no pause, it excepts the two hidden pauses under Limits. Where no two lines share a tick, it checks just which drops make a gap.
- drawn_logs.tests writes that scheduler's log as text, with a counter and sequence numbers that wrap, whole and with six kinds of loss. It compares the three exports in ticks with what the scheduler did. It also gives each line a wrong time that makes the clock fall, and any wrong time on a counter that wraps.
- jumbles.tests converts lines in any order, and checks the exports, including the one in microseconds, against those lines and against each other. It compares each job's ready with a slow model of the rule, and the pairing with that of the same log with its ready lines ignored.
- reading/written_times.tests writes drawn times in fourteen forms of several parts, with every separator. It marks each field in turn under each "Times are", and whatever is read has to be the time that was written.
- reading/written_names.tests writes drawn events with named fields in eight styles, and leaves any of their values blank. It also cuts a line at each byte and runs an event into it, which then has to be a loss or keep its own fields. That excepts a quote that's left open before a loss's word, or before a word with no quotes in JSON.
- pasted_logs.tests has worked examples of lines that are easy to misread.
- responses.tests has worked examples of responses and verdicts.
- rules/pairing.tests goes through the table of contradictions below.

A few conditions are checked at run time wherever the compiler can't prove them, and would stop the conversion with a panic. Among them are that the pairing gets its lines and ticks in order, that no two gaps overlap, and that a job's ready comes after its task's previous start and before its own.

## What counts as lost events

When in doubt the page marks a gap, since a job that's left out does less harm than a wrong one. A log doesn't say whose events were lost, so a gap counts for every processor.

| The sign | Where the gap is |
|-|-|
| A line has a loss phrase, other than in an event's task name, or its word is mapped to a loss. If it has no time or no word, that may be in any field | Between the readable lines on either side |
| A line has an event word, but a marked field can't be read, or its time is past the wrap, or isn't in the same unit as most of the first 300 | The same |
| An event's line is damaged by a second event: a field past the usual number, other than a marked one, is a word mapped to ready, start, pause, resume or finish. The usual number is the commonest among the first 300 event lines, and the smaller on a tie. Ready lines aren't counted for that, so that a sound one can't change how another line is read | The same |
| A line is damaged by a marked field's name that comes twice, or an ignored one by a mapped word, as under "How a line is read" | The same |
| A line has a time, but its word isn't mapped yet | The same |
| A sequence number doesn't go up by one. It may return to 0 from the log's highest, if that's like 255 or 999, but no number may come twice in a row | The same |
| The clock falls, and either it doesn't wrap or the fall is under a sixteenth of its period, even back past 0. The jump takes no ticks | The same |
| The step from one line that tells the time to the next is longer than the longest silence. If that's blank, the step is half the period or more, and a clock that never wraps has no limit. Ignored lines and ready lines tell the time. This is a jump too | The same |
| An event contradicts the earlier ones, as listed below | Back to that task's last line, or to the running task's if that's earlier |

After a gap, a job is credited with nothing until its next event. A job that the log's beginning or end cuts off is incomplete too, and so is one that starts or finishes on either of the two lines of a jump, since either time may be the wrong one. A line with neither a time nor an event word is skipped, so that banners and debug prints cost no jobs. The Lines tab shows how each line was read.

### Contradictions

These are the events that a task may have next, and any other is a contradiction. "Here" is the event's processor, and "just" means within the slack of step 4, which by default is the same tick. A resume that's marked † has no pause before it, which is just what a lost pause looks like, so it's only allowed if step 4 says so.

| The task | May |
|-|-|
| Has had no event since the log began, or since the last gap | Start or resume. It may also pause or finish, if nothing is running here, or the outermost task that's here has just had an event |
| Has finished | Start |
| Is paused | Resume, on any processor |
| Is running here | Pause or finish. It may also resume† if it has just got the processor, which confirms that |
| Is interrupted here | Pause or finish if it was just interrupted. Resume† if each task on top of it is just about to pause or finish here |
| Is interrupted on another processor | Resume†, which moves it here |
| Is running on another processor | Do nothing |

## Limits

- A loss that leaves none of those signs can't be seen, such as both lines of one interruption. Sequence numbers would show it.
- Without them, if step 4 allows a resume with no pause, a single lost pause can go unseen, and its job then has wrong ticks. That happens if its resume passes for a move to another processor, or for the return from an interruption that ends within the slack. So `0 a start`, `5 b start`, `8 b finish`, `8 a resume` then looks whole, though `a` may have paused at 2.
- Where two lines have run together, the second event is still lost silently if its word isn't mapped to an event, is glued to another field, or falls within the usual number of fields. It can fall there when the first line was cut short, or when joined lines are the commonest. Those are noticed if a marked name comes twice and some field is still a mapped word, but not if the name is glued to the cut line's end, or follows a quote that was left open. A remark past the usual fields that has an event word, such as `until finish`, makes a needless gap.
- A scheduler that shares a processor in turns has to log its pauses, or its log gets gaps, whatever step 4 says.
- An event that's damaged in both its time and its word is skipped as noise, and only noticed if a later one contradicts it.
- The loss of a task's first start or last finish makes no gap if no job is beneath it. Its job is still incomplete.
- A lost line can also pass for half of a switch, if it was within the slack of one. So keep the slack small.
- Where sequence numbers wrap is guessed from the highest one, with no setting. So they miss the loss of a whole cycle of them, or of all those from a round highest one up to the wrap, as when 127 is followed by 0 and the log has no 128.
- A reset or a wrong time within the longest silence is still believed, so keep that as short as the log allows. The jobs that it times are then complete, with wrong ticks. With a longest silence of half the period or more, a wrong time can also pass for a wrap, which adds a whole period to the jobs that are open. A capture that begins in the middle of a time is believed in the same way. If the customer logs a banner at each boot, add it to the loss phrases.
- A real silence that's longer than the limit is taken for a jump, and so is one of over fifteen sixteenths of the period, whatever the limit. One of a whole period hides a wrap.
- A comma before another number of digits than three still splits a time, so `6,10` is read as 6 or as 10. So does one after more than three, as in `1234,567`, and the last colon of `30:05:100`. Where lines are split at "Commas" or "Colons", each one outside quotes ends a field, even in a time.
- A log with thousands or days in its times has to be rewritten first. One whose time only looks like thousands, as in `100,250,start`, has to be split at "Commas".
- A format that was saved when Zephyr's time or `12:30:05:100` was two fields needs its marks and "Times are" set again.
- An empty `name=` that's followed by a plain word takes it for a padded value.
- Chatter that has an event word, such as `12 adc note will start soon`, makes a needless gap even when `note` is ignored.
- A name with a space needs quotes, as in `"Tmr Svc"`, or another separator. Without them its lines make gaps, or it's cut to the one word that's marked. If such a line's real event word isn't mapped, ignoring the name's second half still drops it.
- A date counts only if it's part of the time's field, as in `2027-01-08T12:30:05Z`. Ticks then count from 1970, so such a clock shouldn't be set to wrap.
- The rate is taken on trust, and a wrong one makes every figure wrong. It stays as typed when "Times are" changes. Like any number on the page, it can be at most 9,223,372,036,854,775,807.
- A unit after a time, such as `us`, is never converted. So `12.5ms` has to be read as "Seconds, in ticks of 1 ms", though its ticks are microseconds.
- All processors have to share one clock and one sequence, with their lines in order. Lines that are slightly out of order become gaps.
- A task has one job at a time.
- A lost ready can go unseen, since it contradicts nothing. Its job then has no response, or one that's too short if a later ready takes its place. Sequence numbers would show it.
- A request for the next job that comes during a pause passes for a wake-up. That job then has no response, or one that's too short.
- A scheduler that queues several requests gets responses that are too short, since a job never gets a ready from before the previous job's start. In each of these three cases, a late job can be called met.
- Once a word is mapped to ready, a banner that has it, such as `system ready`, reads as a damaged event and makes a gap.
- The guess only takes a line for a heading if it has no number in it. In a log with over three fields, it takes a field whose first value is `cpu0`, `cpu1`, `core0` or `core1` for the processor, even if that's a task's name.
- A log of 100,000 lines took about two seconds to open, and one for each change of a setting. A change of deadline or rate doesn't convert the log again. Edit log took nine.

## The code

In site/src, reading/ turns text into lines, rules/ makes a Trace of them, conversion.stet runs those stages, and report.stet makes the rows. timeline/ lays the Trace out. None of those has a var or a view. workspace.stet and attention.stet hold the state, and views/ draws it.

The page uses Stet's look, data_table, panes, code_view, gestures, uploads, icons, dialog, menus, tabs, toasts and tooltips. It leaves out two parts that might seem to fit. extra/zoomable scales a picture both ways, where a timeline has to stretch only time, and by far more. widgets/shortcuts is for page-wide commands, and the only keys here are the timeline's, which extra/gestures reads.
