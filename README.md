# Trace Lines to Intervals

Customers of a real-time software vendor send event logs in whatever format they improvised. This web page lets a support engineer turn such a log into a list of jobs, and see how long each one ran and waited. A **job** is one run of a task, from its start to its finish.

The page unwraps the log's repeating clock counter, pairs the events into jobs, and subtracts the time spent in interruptions. Where events were lost it marks a **gap**, and leaves the jobs there out of the timings. It has no server, so a log never leaves the browser.

## Start it and convert a log

The page is written in Stet, whose pages are experimental, and it has only been tried in Chromium. Run `stet run --watch`, and open http://127.0.0.1:8080. Then paste this log anywhere on the page. You can also drop a file on it, or pick one of the four made-up samples.

```log
65500 nav start
65520 irq start
65530 irq finish
14 nav finish
40 nav start
*** 3 events lost ***
90 nav finish
```

Choose Export, and then "Jobs (CSV)". You get this file.

```csv
task,job,status,start,end,length,running,waiting,paused,interrupted,first_line,last_line,reason,ready,delay,response,deadline,verdict
nav,1,complete,65500,65550,50,40,10,0,10,1,4,,,,,,
irq,1,complete,65520,65530,10,10,0,0,0,2,3,,,,,,
nav,2,incomplete,65576,65626,,,,,,5,7,spans lost events,,,,,
```

- **The counter wraps.** The page guesses that it starts over at 65,536, so the 14 on the fourth line is tick 65,550, and nav's first job is 50 ticks long.
- **irq interrupts that job** for 10 ticks, so it runs for 40 and waits for 10.
- **Events were lost** during nav's second job, so that job is incomplete and its timings are blank.

The last five columns are blank because this log has no ready lines and no deadlines.

The page only guesses at a log's **format**, so check its five steps.

1. **Mark the fields.** Click the time, the task and the event, and a processor or a sequence number if there is one.
2. **Map the words** to ready, start, pause, resume, finish or a loss, or ignore them.
3. **Unwrap the clock.** Say how times are written, where the counter wraps, and the longest silence that the log can have. To get microseconds, give the ticks per second too.
4. **Pair the events.** Change this only if the scheduler logs a switch in two lines, or a resume after each interruption.
5. **Set the deadlines,** if you want to know which jobs were late.

Click a job or a gap in the timeline to see its ticks and its lines. The Lines tab shows how each line was read. Export also writes the running intervals and a summary by task, and Formats saves the five steps for that customer's next log.

## What is proved, and what is only tested

`stet prove` proves the claims in the code for every input. `stet test` runs the tests, some of which need Chromium.

### What is proved

The proofs begin once a line has been split into fields, and they end at the rows of the tables and exports. They say nothing of a conversion that stops with a panic. These five promises hold of every result that the page can draw or export.

- No tick on one processor is credited to two jobs.
- No complete job overlaps a gap.
- A complete job's running, paused and interrupted ticks add up exactly to its length.
- A job's delay, running and waiting ticks add up exactly to its response.
- No response reaches across a gap.

These are proved too. "The rules", below, explains their terms.

- **Each line is accounted for.** Once the fields are marked, a line that has a time, or a mapped word in its event field, is read as that word's event or as a loss, unless its word is ignored. A line that has a marked name twice and an event's or a loss's word is read as a loss, and so is an ignored one with such a word in an unmarked field.
- **A loss costs the jobs around it.** No complete job and no response reaches across a line that's read as a loss, a skipped sequence number, a fall of the clock or a step that's too long.
- **The clock is unwrapped soundly.** Ticks never go back, and each such fall or step is a jump. Any other step takes the fewest ticks that get the counter from one reading to the next. With the longest silence blank, one wrong reading never adds a period unless it makes a jump.
- **A job's totals are true to its intervals.** Those cover the job with no holes, and each total is the sum of the intervals of its kind.
- **Ready lines don't disturb the pairing.** None is paired as another event, and giving the jobs their readies changes no job's ends, status or intervals, and no gap. The search never gives a job another task's ready, and a complete job keeps the one that's found unless a gap puts it in doubt.
- **Verdicts follow their table.** Only a job with a response is called met, and an incomplete one is always unknown.
- **Microseconds are close, and add up.** No figure is negative or as much as 1 µs from its true time, and the arithmetic can't overflow. A complete job has figures unless it's too long to convert. The rate changes no ticks, status, verdict or gap, so long as it's taken out of the format before the log is converted.
- **The jobs' table and export have one row for each job,** with its own ticks, lines, response and verdict, and its task's deadline. An incomplete job's row has a reason and no timings. "Jobs in microseconds" has the same rows in the same order, converted by the rules.
- **The intervals' export has each running interval once,** in order of time, and nothing else. No tick of a processor is in two rows, and an incomplete job's intervals have no count of ticks.
- **The summary has one row for each task.** It counts every job as complete or left out, takes its timings from the complete jobs alone, and counts the verdicts of them all.

### What is only tested

- **Reading is only tested.** That includes guessing a format, splitting a line, finding its marked fields and their names, and reading their values. If one is misread, the proofs hold of what was read, and the timings can still be wrong.
- **Noticing most losses is only tested.** That includes a loss phrase, a second event, a missing field, a contradiction, and which sequence numbers may return to 0. So are just where each gap is drawn, and leaving out the jobs beside a jump.
- **That a sound job counts is only tested.** Code that called every job incomplete, saw a jump in every step or found no ready would keep every promise above.
- **The pairing is only tested.** That's which lines belong to a job, which job runs when, and that each event gets its own line's tick. So is that a wrong reading adds no period to a job's length.
- **Finding the right ready is only tested.** That includes giving the search each line under its own task, leaving out wake-ups, finding the previous start, and listing the readies that are still waiting. So is that the pairing comes out as it would with the ready lines ignored.
- **The page is only tested.** It passes on the settings, takes the rate out of the format, words the reasons, draws the results and writes the CSV.
- **So are three smaller things:** that a deadline changes no job's ticks or status, that running, length and response are the nearest microseconds, and that nothing panics.

A few conditions are checked as the page runs, and would stop it with a panic. Among them are that the pairing gets its lines and ticks in order, that no two gaps overlap, and that a job's ready lies between its task's previous start and its own.

The most searching tests generate their logs. rules/scheduler.tests plays a scheduler tick by tick, drops lines from its log, and compares the jobs with the true ones. drawn_logs.tests does that from text to exports, with six kinds of loss. jumbles.tests converts lines in any order, and checks each ready against a slow model. reading/written_times.tests and written_names.tests write times and named fields in many styles, and damage them. Where these tests excuse a case, it's one of the Limits.

## The rules

### Fields and words

A field has a **name** if it's the value in `name=value`, or in JSON's `"name": value`. A value may be padded, as in `t=   10` or `t = 10`. It's empty if it's `""`, if another `name=` or the line's end follows the `=`, or if a comma follows JSON's colon. An arrow that stands apart, as in `task=nav => start`, leaves the value before it alone.

A word's meaning is guessed from its last part only if the part before that is task, job, thread, isr, irq, ev, evt or event, in either case. So `TASK_START` is guessed, while `NOT_READY` and `OS_START` start out unmapped.

A time in one of these shapes is read whole and exactly, or not at all.

| The time | With lines split at "Spaces and punctuation" |
|-|-|
| `00:00:01.234,100`, as Zephyr writes it | It's one field, guessed as ticks of 1 µs. A coarser setting can't read it. |
| `12:30:05:100` or `12:30:05,250` | It's one field, guessed as ticks of 1 ms. It can't be read as decimal or hexadecimal ticks. |
| `6,100`, with one to three digits before the comma and three after it | It may be one number or two, so neither part is read as a time, though either can have another role. A name such as `cpu0` before the comma isn't a number. |
| Any other in four or more parts between colons, such as `0:23:59:59.000` or `12:30:06:90` | Neither it nor a part of it is read. No other separator reads it whole either. |

A time also can't be read if it's past the wrap, or if its unit isn't the commonest among the log's first 300 times.

### How a line is read

An **event's word** is one that's mapped to ready, start, pause, resume or finish, and a **loss's word** is one that's mapped to a loss. A line's word is the one in its event field. If that isn't an event's word, and the line has no time or its word is empty and ignored, the line may have been cut. Then a word in any field counts as its word.

The first rule that fits a line wins. Rules 1 to 4, 7 and 8 make it a loss.

1. It **reports a loss** if its word is a loss's, or if it has one of step 2's loss phrases. A phrase doesn't count in the task of an event whose marked fields can all be read.
2. It's **damaged** if a marked field's name comes twice, and any field is an event's word or a loss's, as in `t=20 task=nav t=95 task=nav ev=finish`. Other names may repeat.
3. It's **damaged** if its word is an event's, but a marked field is empty or can't be read.
4. It's **damaged** if its word is an event's, and so is an unmarked field past the usual number of fields. That number is the commonest among the first 300 events other than readies, and the smaller on a tie.
5. It's **an event** if its word is an event's.
6. It's **skipped** if it has no time that can be read, so banners and debug prints cost no jobs.
7. It's **unmapped** if its word has no meaning yet.
8. It's **damaged** if an unmarked field is an event's word or a loss's, as in `12 Tmr Svc start` with `Svc` ignored.
9. Otherwise it's **ignored**, and costs nothing.

Only events and ignored lines tell the time.

### Gaps

When in doubt the page marks a gap, since a job that's left out does less harm than a wrong one. A log doesn't say whose events were lost, so a gap counts for every processor. Each of these makes a gap between the nearest lines that tell the time.

- A line is a loss.
- A sequence number doesn't go up by one. It may return to 0 from the log's highest, if that's like 255 or 999, but no number may come twice in a row.
- The clock falls, and either it doesn't wrap or the fall is under a sixteenth of its period, even back past 0.
- The clock's step is longer than the longest silence. If that's blank, a step of half the period or more is too long, and a clock that never wraps has no limit. Step 3 shows the limit in force, and the longest step that it believed.

The last two are **jumps**, and a jump takes no ticks.

An event that **contradicts** the earlier ones makes a gap too. That reaches back to its task's last line, or to the running task's if that's earlier. The table gives the events that a task may have next, and any other is a contradiction. "Here" is the event's processor, and "just" means within the slack of step 4, which by default is the same tick. A resume that's marked † has no pause before it, which is how a lost pause looks, so it's only allowed if step 4 says so.

| The task | May |
|-|-|
| Has had no event since the log began, or since the last gap | Start or resume. It may also pause or finish, if nothing is running here, or the outermost task that's here has just had an event |
| Has finished | Start |
| Is paused | Resume, on any processor |
| Is running here | Pause or finish. It may also resume† if it has just got the processor, which confirms that |
| Is interrupted here | Pause or finish if it was just interrupted. Resume† if each task on top of it is just about to pause or finish here |
| Is interrupted on another processor | Resume†, which moves it here |
| Is running on another processor | Do nothing |

### Jobs

A task that starts or resumes on a busy processor interrupts the one that's running there. A job **waits** while it's paused by an event or interrupted by another task, and SPEC.md calls both of those paused. After a gap, a job is credited with nothing until its next event.

A job is **incomplete** if it overlaps a gap, or if its start or its finish isn't in the log. So is one that starts or finishes on either line of a jump, since either time may be the wrong one.

### Responses and deadlines

A **ready** line says that a task has been asked to run. A log needn't have any. For the pairing it only tells the time, so it takes no processor, opens no job and contradicts nothing.

- A ready that comes while its task is paused is only a wake-up, and belongs to no job. A task counts as paused from a pause to its next start, resume or finish, even across a gap.
- A job's ready is its task's first other ready line after the previous job's first line, or after the log's beginning, and before this job's start. It may come while that previous job is unfinished. It may be on any processor, unless step 4 makes one name on two processors two tasks.
- A job's **delay** runs from its ready to its start, and is no part of its length. Its **response** runs from its ready to its finish.
- A job has those only if it's complete, has a ready, and no gap lies between its task's previous start, or the log's beginning, and its own finish. Such a gap may hide an earlier ready. Inspecting a job says why it has no response.
- A ready that's still waiting when the log ends makes no job. The Summary names its task and line, but a task with no job gets no row.

If its task has a deadline, a job has a **verdict**.

| The job | Its verdict |
|-|-|
| Has a response that's at most the deadline | met |
| Has a longer response | missed |
| Has no response, but is complete, and its length alone is longer than the deadline | missed |
| Any other | unknown |

### Microseconds

"Ticks per second" is the clock's **rate**. It's never guessed, even where times are in seconds. With a rate, inspecting a job also shows its figures in microseconds, and Export offers "Jobs in microseconds". Deadlines and everything else stay in ticks.

- A timing's true time is its ticks times 1,000,000, divided by the rate. A timing that's blank in ticks has no figure.
- Running, length and response are rounded to the nearest microsecond, with a half going up. The other four figures are differences of rounded times, so that a job's figures add up as its ticks do. The same ticks can thus come out 1 µs apart in two jobs.
- If any of a job's true times is over 1,000,000,000,000,000 µs, all of its figures are blank, and its reason is "too long to convert". Its status and verdict stay. An incomplete job keeps its own reason, however long it is.

### The page and its exports

- The longest silence, the rate and a deadline are each a whole number of 1 or more, or blank. Anything else is refused, and the setting stays.
- A saved format stays in this browser. It keeps all five steps, including every mapped word and the deadlines of tasks that the open log lacks. A setting that it doesn't have opens blank.
- Opening or editing a log, using a saved format and changing the separator can each be undone for ten seconds.
- The open log and its format outlast a reload if they fit in the tab's storage, which is about 5 MB. While they don't, the page warns of it.
- The tables show responses and verdicts only where there are some, and a job's ready is under Columns. Jobs can be filtered by verdict, and a task's longest job and worst response in the Summary lead to their jobs.
- The timeline draws a delay as a strip along the foot of its task's lane, and marks a missed job with a triangle that's the same size at any zoom. With over 12 wraps in view, each is only a notch at the top.
- The summary's export ends with `most_delay,most_response,deadline,met,missed,unknown`. In any export, a deadline and its verdicts are blank for a task that has none.
- "Jobs in microseconds" has the columns `task,job,status,length_us,running_us,waiting_us,paused_us,interrupted_us,delay_us,response_us,verdict,first_line,last_line,reason`.

## Limits

### Losses that can go unseen

- A loss that leaves no sign can't be seen, such as both lines of one interruption. Sequence numbers would show it.
- **A loss that the log reports can go unseen** if its word is at the end of an event's line, as in `10 nav start 12 trace OVF`, or after a quote that's left open. The job around it can then be complete. Adding the word to the loss phrases usually catches it.
- Where two lines have run together, the second event is lost silently if its word is unmapped, is glued to another field, or falls within the usual number of fields. That happens when the first line was cut short, or when joined lines are the commonest. A marked name that comes twice gives it away, unless that name is glued to the cut or follows an open quote.
- A line that's damaged in both its time and its word is skipped, and only noticed if a later event contradicts it. So is serial noise, and a line whose spaces are no-break spaces.
- If step 4 allows a resume with no pause, a lost pause can pass for a move to another processor, or for the return from an interruption that ends within the slack. So `0 a start`, `5 b start`, `8 b finish`, `8 a resume` looks whole, though `a` may have paused at 2.
- A lost line can pass for half of a switch if it was within the slack of one, so keep the slack small.
- The loss of a task's first start or last finish makes no gap if no job is beneath it. Its job is still incomplete.
- Where sequence numbers wrap is guessed, with no setting. So they miss the loss of a whole cycle, or of all the numbers after a round highest one, as when 127 is followed by 0 and the log has no 128.
- A loss phrase ignores case only from A to Z, so `überlauf` misses `Überlauf`.

### Gaps that aren't needed

- An event's word in a remark, in ignored chatter or in a banner makes a gap, as in `until finish`, `12 adc note will start soon` or `system ready`.
- A scheduler that shares a processor in turns has to log its pauses, whatever step 4 says, and a task can have only one job at a time.
- All processors have to share one clock and one sequence. Lines that are slightly out of order become gaps.
- A real silence that's longer than the limit is taken for a jump, and so is one of over fifteen sixteenths of the period, whatever the limit.

### Times that can be wrong

- A guessed wrap is always a round number, so a counter that wraps at 60,000 gets 65,536. Marking the time again replaces a typed wrap with the guess. A silence of a whole period hides a wrap.
- A reset, a wrong time or a capture that begins in the middle of a time is believed if it's within the longest silence, so keep that short. If it's half the period or more, a wrong time can also pass for a wrap, which adds a period to the open jobs. If the customer logs a banner at each boot, add it to the loss phrases.
- `6,10`, `1234,567` and `30:05:100` are split, and a part can be taken for the time. "Commas" and "Colons" end a field at each one outside quotes, even in a time.
- A log with thousands or days in its times has to be rewritten first. One that only looks so, as in `100,250,start`, has to be split at "Commas".
- A date counts only if it's in the time's field, as in `2027-01-08T12:30:05Z`, so one before a space is dropped. With a date, ticks count from 1970, and the clock shouldn't be set to wrap.
- `T1040` is only read as seconds. A unit after a time is never converted, so `12.5ms` has to be read as "Seconds, in ticks of 1 ms", though its ticks are microseconds.
- The rate is taken on trust, and stays as typed when "Times are" changes. A wrong one makes every figure wrong.

### Fields that can be misread

- A name with a space needs quotes, as in `"Tmr Svc"`, or another separator. Otherwise its lines make gaps, or it's cut to the one word that's marked. If its events' words are unmapped, ignoring its second half drops them.
- Brackets split a name too, so `worker[0]` and `worker[1]` are one task.
- In a log with over three fields, an unnamed field is guessed to be the processor if its first value is `cpu0`, `cpu1`, `core0` or `core1`, even if that's a task. It's missed if that value is `cpu2`.
- The guess only takes a line for a heading if it has no number in it.
- An empty `name=` that's followed by a plain word takes it for a padded value.
- Only UTF-8 is read, and a file in another encoding can lose its letters with no warning. CR CR LF counts as two lines.

### Responses that can be too short

In each of these cases a job gets no response, or one that's too short, so a late job can be called met.

- A ready is lost, which contradicts nothing.
- The request for the next job comes during a pause, and passes for a wake-up.
- The scheduler queues several requests, since a job never gets a ready from before the previous job's start.

### The page

- The exports have no byte-order mark, so Excel may garble a name such as `Tür`. They put a ' before a cell that a spreadsheet might run or change, such as a task called `007` or a tick of 16 digits, and a script then reads it as text.
- Undoing a format's deletion overwrites a newer one of that name.
- A saved format isn't guessed again, so check its words. If it marks just a part of a time such as `12:30:05:100`, set its marks and "Times are" afresh.
- A number can be at most 9,223,372,036,854,775,807. The Summary and its export panic if a task's responses add up to 2^63 ticks.
- A log of 100,000 lines takes about two seconds to open, about one for each change of a setting, and nine for Edit log. A change of deadline or rate doesn't convert it again.

## The code

Everything is in site/src, and each module's tests are beside it. Start with conversion.stet, which runs the stages in order.

| Where | What it does |
|-|-|
| reading/ | It splits the text into fields, guesses the format, and decides what each line says. |
| stages/ | It takes those lines to the rules, by way of the clock, the sequence numbers and the names. |
| rules/ | It unwraps the counter and pairs the events into a Trace. The five promises are the claims in trace.stet. |
| report/ | It makes the rows of the tables, and writes the exports. |
| timeline/ | It lays the Trace out in lanes. |
| workspace.stet and attention.stet | They hold the open log and what the engineer is looking at. The folders above have no vars or views. |
| app.stet and views/ | They draw the page. |
| testing/ | It has the logs and the helpers that the tests share. |

The page uses Stet's look, data_table, panes, code_view, gestures, uploads, icons, dialog, menus, tabs, toasts and tooltips. It leaves out two parts that might seem to fit. extra/zoomable scales a picture both ways, where a timeline has to stretch only time, and by far more. widgets/shortcuts is for page-wide commands, and the only keys here are the timeline's, which extra/gestures reads.
