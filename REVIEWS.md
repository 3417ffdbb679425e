# Reviews

## 2027-01-08, at 2b628c1

Two bugs, both in how a line is read. I found none in the pairing, or in the conversion to microseconds.

I drove the built page in Chromium, and tried:

- 8,460 jobs in microseconds against exact fractions, with ticks past 2^62 and rates up to 2^63 - 1. Every figure, blank, verdict and "too long to convert" was right, and the jobs' export didn't change with the rate.
- 80 jumbled logs on two processors, with wraps, readies and losses. No tick was credited twice, the sums were exact, no complete job spanned a reported loss, and nothing panicked.
- Some 40 odd logs, the same log twice, 17 odd ways to type a rate, reloads, Undo, Edit log, a format used in a second tab, and the longest figures at 320 px.
- Logs of 100,000 lines in 11 shapes, such as a new task for each job, or 33,333 gaps. No step took over 2.5 s.

Below, slashes separate a log's lines.

### Bugs

**1. A time such as `00:00:01.234,900` loses its microseconds, and its job is complete with the wrong timings.** That's how the Zephyr RTOS writes times. Paste this, and set 1,000 ticks per second to match the guessed "Seconds, in ticks of 1 ms":

    [00:00:01.234,100] task=nav ev=start
    [00:00:01.234,900] task=nav ev=finish
    [00:00:01.244,950] task=nav ev=start
    [00:00:01.245,010] task=nav ev=finish
    [00:00:01.254,100] task=nav ev=start
    [00:00:01.256,050] task=nav ev=finish

- Right: by the log's own times, the jobs take 800, 60 and 1,950 µs. If the page can't read such times, it should refuse them, as it does others that it would have to round.
- Seen: three complete jobs of 0, 1000 and 2000 µs in the customer's export, with no gap or warning. The only hint is that step 1 doesn't highlight the last three digits. "Seconds, in ticks of 1 µs" at a rate of 1,000,000 gives the same figures.

**2. An empty `name=` takes the next field's name for its value, so a damaged line passes for a sound one.** Paste this, and change nothing:

    t=10 cpu=0 task=nav ev=start
    t=12 cpu= task=irq ev=start
    t=18 cpu= task=irq ev=finish
    t=20 cpu=0 task=nav ev=finish

- Right: a gap, and nav incomplete. README.md says that a line with an event word is a loss if a marked field can't be read, and that's what `cpu=""` gives.
- Seen: no gap. irq runs on a processor called "task", and nav is complete with 10 running ticks and none interrupted.
- One such line can change a verdict. Take `t=0 task= ev=ready` / `t=8 task=nav ev=ready` / `t=10 task=nav ev=start` / `t=15 task=nav ev=finish`, with a deadline of 10 for nav. The job should be unknown, as it is with `task=""`, since the first ready may be its own. It's called met, and the Summary says that a task "ev" is still ready.

### For the owner to decide

Each of these may be deliberate, but could hurt a user. README.md names these gaps:

- **A rate can be wrong by 1,000 times, with no warning.** `1.000 a start` / `1.250 a finish` at 1,000 exports 250000000 µs once "Times are" changes to ticks of 1 µs. And `12.5ms a start` / `13.0ms a finish` is shown as "ticks of 1 ms", so 1,000 looks like the right rate, and its 500 µs come out as 500000.
- **A late job can be called met.** With a deadline of 10, the second job of `0 a ready` / `1 a ready` / `2 a start` / `10 a finish` / `11 a ready` / `12 a start` / `20 a finish` is met in 9, though it took 19 if requests queue. A request that comes during a pause does the same.
- **A line that has run into another can still vanish.** With `note` ignored, `11 x note 12 b start 18 b finish` takes nothing from the job around it. With `OVF` mapped to a loss, `10 nav start 12 trace OVF` / `20 nav finish` / `30 trace OVF` / `40 nav start` / `50 nav finish` leaves the first job complete, though the log reports a loss inside it.
- **A date before a space is dropped.** `2027-01-08 12:00:00.000 a start` / `2027-01-09 13:00:00.000 a finish` is complete in one hour, and not 25.
- **A lost pause can go unseen** if step 4 allows a resume with no pause. It's as Limits says, and the page does warn.

It doesn't name these:

- **"Ignore them" can drop real events.** In `10 nav start` / `12 Tmr Svc start` / `18 Tmr Svc finish` / `20 nav finish` / `30 irq start` / `31 irq finish`, the page asks about the word `Svc`. Once that's ignored, nav is complete with 10 running ticks, though it ran 4.
- **Tasks whose names differ only in brackets are merged.** `10 start worker[0]` / `20 finish worker[0]` / `30 start worker[1]` / `90 finish worker[1]` / `100 start irq` / `110 finish irq` has one summary row for "worker". So do `Motor A` and `Motor B`. No separator splits at spaces alone.
- **The guessed wrap is always a round number.** On a counter that wraps at 60,000, `50000 a start` / `54000 a finish` / `58000 a start` / `2000 a finish` / `6000 a start` / `10000 a finish` gets 65,536, and the second job is complete in 9,536 ticks, not 4,000. Step 3 only says to check it with the customer.
- **A loss phrase ignores case only from A to Z.** `überlauf` misses `*** Überlauf ***`, and the job around that line is complete.
- **The exports put a ' before ticks of 16 digits,** which every dated log in µs or ns has, as in `'1799411405000100`. A script or a spreadsheet then gets text. Task names such as `007` get one too.
- **A UTF-16 file isn't read,** and the page only asks for the time's field.
