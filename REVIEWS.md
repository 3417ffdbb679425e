# Reviews

## 2027-01-08, at 2b628c1

Two bugs, both in how a line is read. I found none in the pairing, or in the conversion to microseconds.

I drove the built page in Chromium, and tried:

- 8,460 jobs in microseconds against exact fractions, with ticks past 2^62 and rates up to 2^63 - 1. Every figure, blank, verdict and "too long to convert" was right, and the jobs' export didn't change with the rate.
- 80 jumbled logs on two processors, with wraps, readies and losses. No tick was credited twice, the sums were exact, no complete job spanned a reported loss, and nothing panicked.
- Some 40 odd logs, the same log twice, 17 odd ways to type a rate, reloads, Undo, Edit log, a format used in a second tab, and the longest figures at 320 px.
- Logs of 100,000 lines in 11 shapes, such as a new task for each job, or 33,333 gaps. No step took over 2.5 s.

Below, slashes separate a log's lines.

### Bugs

**1. A time such as `00:00:01.234,900` loses its microseconds, and its job is complete with the wrong timings.** That's how the Zephyr RTOS writes times. Paste this, and set 1,000 ticks per second to match the guessed "Seconds, in ticks of 1 ms":

    [00:00:01.234,100] task=nav ev=start
    [00:00:01.234,900] task=nav ev=finish
    [00:00:01.244,950] task=nav ev=start
    [00:00:01.245,010] task=nav ev=finish
    [00:00:01.254,100] task=nav ev=start
    [00:00:01.256,050] task=nav ev=finish

- Right: by the log's own times, the jobs take 800, 60 and 1,950 µs. If the page can't read such times, it should refuse them, as it does others that it would have to round.
- Seen: three complete jobs of 0, 1000 and 2000 µs in the customer's export, with no gap or warning. The only hint is that step 1 doesn't highlight the last three digits. "Seconds, in ticks of 1 µs" at a rate of 1,000,000 gives the same figures.

**2. An empty `name=` takes the next field's name for its value, so a damaged line passes for a sound one.** Paste this, and change nothing:

    t=10 cpu=0 task=nav ev=start
    t=12 cpu= task=irq ev=start
    t=18 cpu= task=irq ev=finish
    t=20 cpu=0 task=nav ev=finish

- Right: a gap, and nav incomplete. README.md says that a line with an event word is a loss if a marked field can't be read, and that's what `cpu=""` gives.
- Seen: no gap. irq runs on a processor called "task", and nav is complete with 10 running ticks and none interrupted.
- One such line can change a verdict. Take `t=0 task= ev=ready` / `t=8 task=nav ev=ready` / `t=10 task=nav ev=start` / `t=15 task=nav ev=finish`, with a deadline of 10 for nav. The job should be unknown, as it is with `task=""`, since the first ready may be its own. It's called met, and the Summary says that a task "ev" is still ready.

### For the owner to decide

Each of these may be deliberate, but could hurt a user. README.md names these gaps:

- **A rate can be wrong by 1,000 times, with no warning.** `1.000 a start` / `1.250 a finish` at 1,000 exports 250000000 µs once "Times are" changes to ticks of 1 µs. And `12.5ms a start` / `13.0ms a finish` is shown as "ticks of 1 ms", so 1,000 looks like the right rate, and its 500 µs come out as 500000.
- **A late job can be called met.** With a deadline of 10, the second job of `0 a ready` / `1 a ready` / `2 a start` / `10 a finish` / `11 a ready` / `12 a start` / `20 a finish` is met in 9, though it took 19 if requests queue. A request that comes during a pause does the same.
- **A line that has run into another can still vanish.** With `note` ignored, `11 x note 12 b start 18 b finish` takes nothing from the job around it. With `OVF` mapped to a loss, `10 nav start 12 trace OVF` / `20 nav finish` / `30 trace OVF` / `40 nav start` / `50 nav finish` leaves the first job complete, though the log reports a loss inside it.
- **A date before a space is dropped.** `2027-01-08 12:00:00.000 a start` / `2027-01-09 13:00:00.000 a finish` is complete in one hour, and not 25.
- **A lost pause can go unseen** if step 4 allows a resume with no pause. It's as Limits says, and the page does warn.

It doesn't name these:

- **"Ignore them" can drop real events.** In `10 nav start` / `12 Tmr Svc start` / `18 Tmr Svc finish` / `20 nav finish` / `30 irq start` / `31 irq finish`, the page asks about the word `Svc`. Once that's ignored, nav is complete with 10 running ticks, though it ran 4.
- **Tasks whose names differ only in brackets are merged.** `10 start worker[0]` / `20 finish worker[0]` / `30 start worker[1]` / `90 finish worker[1]` / `100 start irq` / `110 finish irq` has one summary row for "worker". So do `Motor A` and `Motor B`. No separator splits at spaces alone.
- **The guessed wrap is always a round number.** On a counter that wraps at 60,000, `50000 a start` / `54000 a finish` / `58000 a start` / `2000 a finish` / `6000 a start` / `10000 a finish` gets 65,536, and the second job is complete in 9,536 ticks, not 4,000. Step 3 only says to check it with the customer.
- **A loss phrase ignores case only from A to Z.** `überlauf` misses `*** Überlauf ***`, and the job around that line is complete.
- **The exports put a ' before ticks of 16 digits,** which every dated log in µs or ns has, as in `'1799411405000100`. A script or a spreadsheet then gets text. Task names such as `007` get one too.
- **A UTF-16 file isn't read,** and the page only asks for the time's field.

## 2027-01-08, at 2257446

Three more bugs, all in how a line's time is read. Each gives a complete job the wrong timings, with no gap or warning. The code hasn't changed since the review above, so its two bugs are still open.

I drove the built page in Chromium, and tried what that review didn't:

- One schedule of 101 nested jobs, written in 34 ways and compared with its true running ticks. Among them were CSV, JSON, XML, color codes, midnight and a hexadecimal wrap.
- The tables' filters, search and order across a change of log or deadline, clicks in a timeline of 300 lanes, and task names such as `__proto__` and `=1+1`.
- Replacing and deleting saved formats and undoing that, marking a field again, and a full storage, which the page does report.
- Some 2,800 random clicks, entries and damaged logs. Nothing panicked, and none of 23 reloads changed the jobs' export.
- Files in other encodings, a binary file, and a whole log on one line. A million lines took 10 s to open, a line of 3 MB took 9 s, and the Task filter took 11 s with 50,000 tasks.

### Bugs

**1. In a `name=value` log, an event takes the time of a cut line that it has run into, and a late job is called met.** Paste this, and give nav a deadline of 50:

    t=0 task=nav ev=ready
    t=10 task=nav ev=start
    t=20 task=nav t=95 task=nav ev=finish

- Right: a gap, and the job incomplete and unknown. The third line lost its end, and SPEC.md says that a job which spans lost events is incomplete. The finish is at 95, so on no reading is it met.
- Seen: no gap. The job is complete, ends at 20, and is met with a response of 20. The Lines tab reads that line as a sound finish.
- A print with no newline does the same, as in `t=20 adc=512 t=95 task=nav ev=finish`. This isn't among the joined lines that README.md's Limits excuse, since the second word is mapped, stands apart, and is past the usual number of fields.

**2. A time loses a part that comes after a third colon or a comma.** This is like the first bug above, but in other common ways to write a time. Paste this:

    t=12:30:05:100 task=nav ev=start
    t=12:30:05:900 task=nav ev=finish
    t=12:30:06:950 task=nav ev=start
    t=12:30:07:010 task=nav ev=finish

- Right: jobs of 800 and 60 ms, or else the times refused.
- Seen: complete jobs of 0 and 1000, under "Seconds, in ticks of 1 ms". It's the same without the names, once the time and the task are marked by hand.
- With commas, the thousands can go instead. In `5,100 nav start` / `5,300 nav finish` / `5,600 irq start` / `5,800 irq finish` / `6,100 nav start` / `7,300 nav finish`, the last job takes 1,200 ticks. The page takes the last three digits for the time, guesses a wrap at 1,000, and calls it complete in 200.
- Written as `t=5,020 task=nav ev=start`, all 101 jobs of my schedule were complete, and all had the wrong running ticks.

**3. A time in four parts is read as if each part were 60 of the next.** Paste `0:23:59:59.000 nav start` / `1:00:00:01.000 nav finish`, an uptime that begins with its days.

- Right: 2,000 ticks of 1 ms, or else the times refused.
- Seen: complete in 129,602,000, which is 36 hours too long. Step 1 highlights the whole time, so nothing looks amiss.
- Hundredths go wrong too. `12:30:06:90 nav start` / `12:30:07:40 nav finish` takes 500 ms, and is complete in 10,000 ticks of 1 ms.

### For the owner to decide

README.md names this gap:

- **A line with no time and no event word is skipped, even if it's plainly damage.** A line of serial noise or of NUL bytes inside a job leaves it complete. So do an interruption's two lines if their spaces are no-break spaces, as mail can make them, and then it isn't subtracted.

It doesn't name these:

- **Marking the time again replaces a typed wrap with a guess,** with no notice and no Undo. In the log above that wraps at 60,000, type that wrap, set the time's field to "None of these", and mark it again. The wrap is 65,536, and the job of 4,000 ticks is complete in 9,536.
- **Undoing a format's deletion overwrites a newer one of that name.** Save "Acme" at a rate of 1,000, change the rate to 32,768, delete "Acme", save it again, and press Undo. It has 1,000, and the newer one is gone with no Undo of its own.
- **A processor's field is missed if its first value is `cpu2`.** In `10 cpu2 nav start` / `12 cpu0 irq start` / `18 cpu0 irq finish` / `20 cpu2 nav finish`, followed by another job, nav is complete with 4 running ticks and not 10. Step 1 doesn't say that no processor is marked.
- **A word is guessed from its last part, and step 2 doesn't flag the guess.** `DMA_DONE` becomes a finish. In `10 nav TASK_BEGIN` / `12 nav WAIT_BEGIN` / `18 nav WAIT_END` / `20 nav TASK_END`, the wait is nav's one complete job, with 6 running ticks.
- **A file that isn't UTF-8 loses its letters, with no warning.** In Windows-1251, the tasks `Мотор` and `Насос` become one task with one summary row. In Latin-1, a loss phrase `Überlauf` misses that very word, and the job around it is complete.
- **The exports have no byte-order mark.** The guide to the CSV writer says that Excel then garbles a name such as `Tür`. I couldn't try Excel.
- **Times such as `T1040` can only be read as seconds,** so 40 ticks are exported as 40000.
- **Lines that end in CR CR LF count twice,** so a job on a file's lines 3 and 4 is exported as on 5 to 7.
- **The Summary and its export panic if a task's responses add up to 2^63 ticks.** I only got that from times that no real clock is likely to show: `0 a ready` / `1 a start` / `2 a ready` / `5000000000000000000 a finish` / `5000000000000000001 a start` / `5000000000000000002 a finish`.
