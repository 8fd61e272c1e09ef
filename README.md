# What Gets Read Aloud

A blind visitor can miss a form's error because another announcement cuts it off. This page lets a
designer find that out first. It plays a timeline through a simplified screen reader at several
speeds, and shows which messages are late, cut off, stale or never heard.

## Getting started

The page is written in Stet, whose pages are experimental, and it has no server. With Node 22.15 or
later, run this and open the address that it prints:

    stet run --watch

### Mend a lost error

1. **Read the verdict.** A new browser opens on "A timeout talks over an error", which is also under
   **Start from**. The top of the page says:

   > Failing: 1 of 2 required messages
   >
   > “There is a problem. Enter your full postcode” at 150 wpm. Cut off at “postcode”: word 8 of 8, by
   > the urgent alert at 6.3 s.

2. **See the cut.** Press **Show me**. The playhead goes to 6.25 s, where **In the ear** shows the
   reader on "full". The word "postcode" is struck out, since it's never said.
3. **Mend it.** Press **Try a delay**. The page says that “Your session ends in five minutes” now
   comes 0.4 s later, and the verdict becomes "Passing: 2 of 2 required messages".

### Try your own form

Set its fields under **Form**, and the reader's rules and speeds under **Screen reader**. Add events
to the four tracks with **+** or a double click. Move one by dragging it or with the arrow keys,
with Shift for whole seconds. Pick one to change its words or make it **required**. Then scrub the
ruler or press **Play**, and press a speed's lane to follow that run. **Sound** reads it in the
browser's voice, and the report at the bottom gives every outcome.

## The rules

An *event* is a focus move, some typing or an *update*, which is a routine notice or an urgent
alert. An update is shown under a field or at the foot of the form. "First", "earliest" and "last"
go by the timeline, and not by when the reader gets to a message.

### Messages

- Each focus move, update and key sends one message at its own time, except for an update that's
  read *Only with its field*. Messages at one instant go in the order of the tracks, and then in the
  order that they were added.
- The form shows a field's updates by time, and then in the order that they were added. An update is
  on the page at the instant that it appears, and not at the instant that it leaves.
- A focus move says the field's label, its role, its hint, and then the tied updates that are under
  it at that instant, in the form's order. Later changes to the page don't alter that message. The
  form shows a hint under its label, and a blank hint is none.
- With "Each word", a word is echoed at the key that ends it: a space, the last key of its event, or
  a key whose next one goes to a different field. Having no field counts as a field of its own.

### How long a message takes

*One word's time* is a minute divided by the speed, so it's 0.4 s at 150 wpm. Labels and echoed keys
are timed like any other words.

- Words are parted by spaces of any kind, even no-break ones.
- Within a word, each digit takes one word's time, and so does each unbroken run of letters.
  Combining marks, such as accents, count as letters. A digit is 0 to 9 in any script, so "½" and
  "²" aren't.
- An apostrophe (' or ’) is ignored. Any other character ends a run, and takes no time.
- Every word takes at least one word's time, and is unfinished until all its time has passed.

So "don’t" takes one word's time, "follow-up" takes two, and "£1,250.00" takes six.

### The queue

- Every message is heard in full, cut off at the word that was being spoken, or dropped with a
  cause.
- No two messages are spoken at once, and none waits while the reader is silent. Those that may
  interrupt or jump the queue go first. Otherwise they go in the order that they came, apart from
  replacements.
- Routine notices never cut off or clear another message, and they're always spoken in their order.
- An interruption stops the message that's being spoken, and is then spoken at once. A clearing
  drops all that wait. Each key can do these, even if it isn't echoed.
- If alerts are protected, they're spared both, so each is heard in full unless it has gone stale.
- A message that ends just as another arrives was heard. One whose turn comes at that very instant
  has begun, so an interruption cuts it off, and a newer notice doesn't replace it.
- A new notice is turned away exactly if the queue holds its limit of notices, and it replaces none.

### Replacement

These apply while **Keep only a field's latest notice** is on. It's off in every example, in work
from before it existed, and in every preset, so pressing a preset turns it off.

- A routine notice under a field replaces an earlier one that's still waiting under that field.
  Urgent alerts, notices at the foot and updates that send no message neither replace nor are
  replaced.
- The older one is dropped at that instant, for a reason that names the newer one. That holds even
  if the newer one is later lost too. The older one stays on the page, and keeps any tie.
- The newer one takes the older one's place in the queue. If other notices are behind that place, it
  goes right behind the last of them, even if that puts its field off again and again.

### Tied updates

- An update under a field is read *When it appears*, which is the default, *When it appears and with
  its field*, or *Only with its field*. The last two are *tied*, and the timeline marks them.
- A tie goes with an update that's moved to another field. An update returns to the default if it
  moves to the foot of the form, or if its field is removed.
- An event's *readings* are its own message and each focus move that includes it. A reading
  *finishes* it once its last word has had all its time, even if later words are cut off.

### Staleness

- A message is *late* if it waited. It's *stale* if the reader begins it once its update has left
  the page, or once the focus has left its field. The lanes go by this.
- If stale messages are skipped, a waiting one is dropped at its turn, and no sooner.
- A reading that finishes an update is stale if its message is, or if the update has left the page
  when its own first word begins. That doesn't make the rest of a focus move stale. The verdict, the
  report and the event's settings go by this.

### The verdict

- A required event passes if, at each chosen speed, some reading finishes it, even a stale one.
  Parts of readings never add up, and a focus move needs all its words. Typing can't be required.
- With no event marked, the verdict says that nothing is required. Otherwise it's "Passing" if
  nothing fails. It then names the first required update that, at some speed, only a focus move
  finishes. It also names the first required event for which, at some speed, every reading that
  finishes it is stale.
- The earliest failure is explained at the slowest speed that loses it, by its last reading. With no
  reading it's *Never read*, and **Show me** and the report go to where it appears.
- A cut names the whole word as written, less a comma or a single period at its end. So "Saving." is
  quoted as “Saving”, and "Saving..." is quoted whole. "Word 2 of 3" counts written words.

### The report and the lanes

- An update has one row. At each speed, the row and the event's settings give its own message's
  outcome. Unless that was heard in full, they also name the earliest focus move that finishes it,
  or else the last that includes it, or say that none reads it, as they do for an untied update.
- **Only lost or stale** keeps an update whose own message is lost, even if a focus move finishes
  it.
- A lane counts whole messages, so an update that's never read isn't among its lost ones. It counts
  key echoes apart, and only mentions them if some are lost or stale. The report leaves out their
  rows until **Show typing** is on.

### Try a delay

- It changes only the time of one update, so that a required message that failed passes, even if
  stale, and none that passed fails.
- It keeps the order of the updates under each field. Those at the foot may pass each other, and you
  can move anything by hand.
- It finds the shortest such delay in tenths of a second, up to ten seconds and never past the
  two-minute mark. It gives up only if there's none.
- The search can be stopped, and any edit stops it.

### Scrubbing

- **In the ear** shows the message and the word that are being spoken, and never marks a lost word
  as said. A cut names the word on show just then, or the next if that one has just finished. A
  message that's cut off at the instant it begins is never shown being spoken.
- **Waiting** lists the queue in the order that it's spoken. **Just before** lists the last 20
  messages that are over, latest first. Neither lists a key that isn't echoed.
- **On the screen** shows an update while its own message is being spoken, even at the foot.
  Otherwise it shows the focused field and its updates, as far as they fit, and the foot shows its
  newest. An update that's too tall is shown from its top. You can scroll by hand while the playhead
  is still.
- **Sound** leaves out the word that a message is cut off at, even a number that was partly said.

### Editing and saving

- A scenario has up to 8 fields, and up to 60 events that start within two minutes. Words and hints
  take up to 400 bytes, and keys take up to 60. A box that grows past that keeps what last fitted.
- An event's settings follow a drag, by mouse or by touch. If a box's value changes in any way but
  typing there, the box shows the new value, and further typing starts from that.
- One drag is one step to **Undo**, and so is one press of an arrow key, however long it's held.
- The browser keeps one scenario for all its tabs, so the page asks before an example or a file
  replaces your work. If what it keeps can't be read, the page says so and offers that as a file.

## What is proved, and what is only tested

`stet prove` checks the proofs, and `stet test` runs the tests, which need Chromium. A proof holds
for every scenario, with any rules and speeds. It says nothing about a call that panics or runs out
of memory.

- **Messages.** It's proved that each event sends just those messages, in order of time and track.
  An update's message has all its words, its field and the time that it leaves, and a focus move
  says just those words, with older updates first. Only tests cover what an echo says, and that
  events go in the order that they were added.
- **How long a message takes.** It's proved that every message gets that time, if Stet's Unicode
  tables are right. Only tests cover where text is split into words.
- **The queue.** Its rules are proved, and so is the truth of each cause that's given. Only tests
  cover that an interruption is spoken at once, and what becomes of a message whose turn comes at
  that very instant.
- **Replacement.** It's proved which notices are replaced and when, and what place the newer one
  gets. Only tests cover where the switch is off, that the older one stays on the page, and that one
  whose turn has just come isn't replaced.
- **Tied updates.** It's proved that a reading is found to finish an update exactly if it had the
  time. Only tests cover what moving an update does to its tie.
- **Staleness.** It's proved that only stale messages are skipped, and that with skipping on, none
  that waited is begun stale. It's also proved that a reading that's named is called stale exactly
  by that rule, and that an update is called heard or late only if a fresh reading finishes it. Only
  tests cover when a focus move or an echo goes stale, and that nothing is skipped before its turn.
- **The verdict.** It's proved that each chosen speed has one run, and that what passes, both
  counts, both warnings and the failure that's explained follow the rules. It's also proved that a
  quoted word loses no more than its comma or lone period. Only tests cover that it does lose those,
  and which of two events at one instant is named.
- **The report and the lanes.** It's proved that the right focus move is picked for an update's row.
  Only tests cover when the row names it, the filters and the lanes' counts.
- **Try a delay.** It's proved that the delay that's found, or giving up, follows the rules. Only
  tests cover stopping the search.
- **Scrubbing.** It's proved that the message, the word and both lists are right at any instant.
  Only tests cover the limit of 20, what **On the screen** shows, and the words that are sent to the
  voice.

The proofs rely on two checks that are made as the page runs. Each focus move and update is checked
to have a word. Each scenario that's edited or opened is checked for its limits, that its ids
differ, that its events' fields exist, that it has a speed, that no typing is required, and that
only an update under a field is tied.

The proofs take on trust each speed, each pace of typing, the order of the tracks and the words for
each role. Tests compare those, and the messages, runs, verdicts and delays, with a plain script and
a plain tick-by-tick reader, on generated scenarios at all six speeds. Those two share no code with
the real ones but the type of a message. Scrolling is checked against them on eight generated forms,
at two sizes of window.

Examples alone test the wording of each outcome, which languages are warned of, that older work
opens with the same outcomes, and all that the page draws, edits and saves. That includes whether it
hands the rules the right scenario and run.

## Known limits

- **A pass can be too hopeful, since a focus move doesn't say what's typed in its field.** To allow
  for that, put the value in the field's hint.
- **A pass can be too hopeful, since letters are never spelled out.** To allow for that, put spaces
  between them, as in "H M R C".
- The times are estimates, and the presets imitate no real product. Nobody has listened to the
  voice, or tried this page with a real screen reader. So a pass is no substitute for testing with
  one.
- In Chinese, Japanese, Thai, Lao, Khmer, Burmese and Tibetan, one run of letters can be a whole
  sentence, so the verdict warns that it can't be relied on.
- **Try a delay** may lose a message that isn't required. With thousands of keys, or dozens of long
  tied updates, it takes minutes.
- **Try a delay** says "Try fewer words" even for an update that no focus move reads.
- With high contrast, nothing marks the word that's being spoken, the lanes lose their blocks and
  stripes, and the followed lane's counts are hard to read.
- After refused text in "Happens at", the next click on "Required" can be lost.
- A browser's crash may lose the last minute of edits. **Save file** is the safeguard.

## The code

The rules are in site/src, the page's vars are in site/src/state, and its views are in
site/src/views. The code calls an event a *cue*. Claims are worded with the terms in the three
promises files. Each module's tests are beside it. They build a scenario with sample_form.tests,
open it with tabs.tests, generate inputs with sketch.tests, and compare answers with the plain
script and reader.

The page uses Stet's look, data table, undo, tabs, menus, dialog, toasts, tooltips, shortcuts, file
button and icons. It leaves out extra/sortable, since events are dragged to a time and not into an
order; extra/zoomable, since the timeline stretches along one axis and its text mustn't;
extra/panes, since the page scrolls as a whole; and the combobox, since no list of choices is long.
