# What Gets Read Aloud

A blind visitor can miss a form's error because another announcement cuts it off. This page lets a
designer find that out first. It plays a timeline through a simplified screen reader at several
speeds, and shows which messages are delayed, cut off, stale or never heard.

It's written in Stet, whose pages are experimental. It has no server.

    stet run --watch    # serves it, with Node 22.15 or later
    stet test           # needs Chromium too
    stet prove

## Using it

- **Place events** on the four tracks with **+** or a double click. Drag one to move it, or use the
  arrow keys, with Shift for whole seconds. Pick one to change its words or make it **required**.
- **Choose the reader's rules** and speeds under *Screen reader*, and your own fields under *Form*.
- **Scrub** the ruler or press **Play** to see the form beside the words being spoken and those that
  wait. Press a speed's lane to follow that run. **Sound** reads it in the browser's voice.
- **On the screen** follows the playhead. It shows an update while that update's own message is being
  spoken, even at the foot of the form. At other times it shows the focused field with the updates
  under it, as far as they fit, and the foot shows its newest. An update that's too tall is shown from
  its top. You can scroll the form by hand while the playhead is still.
- **Read the verdict** at the top and the report at the bottom. **Try a delay** looks for the
  shortest delay to one update, in tenths of a second up to ten seconds, that lets a failing message
  through. It keeps the updates under each field in the form's order, which is by time and then by
  when they were added. Those at the foot of the form may pass each other, and you can move anything
  by hand. With thousands of keys, or dozens of long tied updates, the search takes minutes. So it
  can be stopped, and any edit stops it.
- **Key echoes** are counted apart from the other messages in each lane, and the report leaves out
  their rows until **Show typing** is on.
- An event's settings follow a drag, by mouse or by touch. If a box's value changes in any way but
  typing there, the box shows the new value, and further typing starts from that.
- One drag is one step to **Undo**, and so is one press of an arrow key, however long it's held.
- Work is kept in the browser, can be undone, and can be saved as a file. **Start from** has examples.
  The browser holds one scenario for all its tabs, so the page asks before an example or a file
  replaces your work. If what it holds can't be read, the page says so and offers that as a file.

## How long a message takes

This is an estimate, and a real reader may be quicker or slower. It's the same for every message,
labels and echoes included. *One word's time* is a minute divided by the speed, so 0.4 s at 150 wpm.

- Words are parted by spaces of any kind, even no-break ones.
- Within a word, each digit takes one word's time, and so does each unbroken run of letters. Accents
  and other combining marks count as letters.
- An apostrophe (' or ’) is ignored. Any other character ends a run, and takes no time.
- Every word takes at least one word's time.

So "don’t" takes one word's time, "follow-up" two and "£1,250.00" six. A word is unfinished until all
its time has passed. A cut names the whole word as written, less a comma or a single period at its
end, so "Saving." is quoted as “Saving” and "Saving..." whole. "Word 2 of 3" counts written words.

In Chinese, Japanese, Thai, Lao, Khmer, Burmese and Tibetan, one run of letters can be a whole
sentence, so the verdict warns that it can't be relied on.

## Hints and tied updates

A field may have a **hint**, which the form shows under its label. A blank one is none.

An update that's shown under a field is read *When it appears*, which is the default, *When it
appears and with its field*, or *Only with its field*. The last two are **tied**, and the timeline
marks them. The last sends no message of its own. An update that moves to the foot of the form, or
whose field is removed, returns to the default.

- **A focus move says** the label, the role, the hint, and then the field's tied updates that are on
  the page at that instant, in the form's order. One that appears just then counts, and one that
  leaves just then doesn't. It's all one message, and later changes to the page don't alter it.
- **An update's readings** are its own message and each focus move that includes it. A reading
  *finishes* it once its last word has had all its time, even if later words are cut off.
- **A required update passes** if some reading finishes it at each chosen speed. Parts of readings
  never add up. A required focus move needs all its words.
- **A reading that finishes an update is stale** if its message began stale, or if the update has left
  the page when its own first word begins, even at that very instant. The report, **Only lost or
  stale**, the event's settings and the verdict go by that. The lanes count whole messages.
- **A passing verdict** names the first required update that, at some speed, only a focus move
  finishes. It also names the first required event for which, at some speed, every reading that
  finishes it is stale.
- **A failure** is explained at the slowest speed that loses it, by its last reading. With no
  reading, it's *Never read*.
- **The report** has one row for each update. At each speed, that row and the event's settings give
  its own message's outcome. Unless that was heard in full, they also name the earliest focus move
  that finishes it, or else the last one that includes it, or say that there's none.

## Keeping only a field's latest notice

**Keep only a field's latest notice** is a switch under *Screen reader*. It's off in every preset and
example, and in older work. With it on:

- **A routine notice under a field replaces** an earlier one under that field that's still waiting.
  One that has begun, even at that very instant, isn't waiting. A full queue doesn't turn the newer
  one away, since the queue gets no longer.
- **The older one is dropped** at that instant, and is lost like any other dropped message. Its reason
  names the newer one.
- **The newer one takes the older one's place** in the queue, unless that would put it ahead of
  another routine notice. Notices keep their order, so it then goes right behind the last of them.
- Urgent alerts, notices at the foot of the form and updates that are read *Only with its field*
  neither replace nor are replaced.
- A replaced notice stays on the page for as long as before. If it's tied, focus moves still read it.

## The rules that it keeps

### Proved

These hold for every scenario, with any rules and speeds. A proof says nothing about a call that
panics or runs out of memory.

**A message's length** (timing.stet)

- Every message is given the time that the rule above gives its words. That takes on trust what
  Stet's Unicode tables call a letter, a mark or a digit.

**Quoting a word** (message.stet)

- The word that a cut names loses at most a comma, or a period that stands alone, from its end. That
  it does lose those is only tested.

**From events to messages** (script.stet, with its terms in script_promises.stet)

- Each focus move and update becomes exactly one message, with its time, its track and all of its
  words. An update that's read only with its field becomes none. An update's own message has its
  field, and goes stale when it leaves the page.
- A focus move says the label, the role and the hint, and then just the tied updates that are under
  its field at that instant, each whole and once, with no other words. They're in the order of the
  list that the form is drawn from, which has the oldest first (form.stet).
- Each key becomes one message at its own time, and there are no other messages.
- They reach the reader in order of time, and then of track.

**The reader** (reader.stet, with its terms in promises.stet)

- Every message ends up heard in full, cut off at the word that was being spoken, or dropped with a
  cause. A message that's blamed for a cut or a clearing did arrive at that instant, and was allowed
  to interrupt. One that's skipped as stale was stale.
- A notice is turned away exactly if the queue already holds its limit of notices, and this one
  replaces none of them.
- A routine notice never cuts off or clears another message, and notices are spoken in their order,
  even if some are replaced.
- With **Keep only a field's latest notice** on, no two routine notices under one field wait
  together: the newer replaces the older. A full queue never turns the newer one away, but it can
  still be lost in any other way, and then neither is heard in full.
- A notice is replaced only if that switch is on, and only by a later routine notice under the same
  field. It's dropped unspoken at the instant that the later one arrives.
- The newer notice takes the older one's place in the queue. If other notices have joined the queue
  since the older one, it goes right behind the last of them instead.
- No message waits while the reader is silent.
- No two messages are spoken at once. Of those that wait together, any that may interrupt or jump the
  queue go first. Otherwise they go in the order that they came, apart from replacements.
- An interruption stops a message that began before it, and no earlier message is left waiting after
  a clearing. Protected alerts are spared both. That the interrupting message is then spoken at once
  is only tested.
- If stale messages are skipped, none that has waited is begun stale.
- If alerts are protected, each is heard in full unless it has gone stale.

**The verdict** (rehearsal.stet, with its terms in rehearsal_promises.stet)

- There's one run for each chosen speed, of the scenario's own messages by the scenario's own rules.
- A required event passes exactly if, in every run, a single reading is spoken for long enough to
  say all its words, digits and all, and whatever comes before them. That reading is its own message,
  or a focus move that finds it tied under its field. So parts of readings never add up.
- The verdict is "passing" only if something is required and nothing fails, and "nothing required"
  only if no event is marked. Both of its counts are right.
- The failure that's picked to explain is the earliest, at the slowest speed that loses it, by its
  last reading. It has no reading to explain only if no message says it.
- A required event is found to be stale exactly if, at some speed, it's finished, but only by
  readings that began stale, or that got to its first word once it had left the page.
- An update's row and settings are told that it was heard fresh only if a reading finishes it, and it
  hadn't left the page when its first word began. A reading that's named is called stale exactly if
  it finishes the update and is stale. That's the outcome's kind, and its wording is only tested
  (account.stet).
- A required update is found to rely on a focus move exactly if, at some speed, a focus move finishes
  it and its own message doesn't. For this warning and the stale one, the earliest event is picked.
- The focus move that's picked for an update's row is the earliest that finishes it, or else the last
  that includes it. When the row names it is only tested.

**Scrubbing** (snapshot.stet)

- At any instant it finds the message that's being spoken, and the word that the reader is on. A word
  that's lost is never marked as said.
- A cut names the word that's shown being spoken just then, or the next if that one has just
  finished. A message that's cut off at the instant it begins is never shown being spoken.
- **Waiting** lists just the messages that are waiting, once each, and they're spoken from the top
  down. **Just before** lists those that are over, latest first, though the page shows only 20.
  Neither lists a key that isn't echoed.

**Try a delay** (remedy.stet)

- It changes only the time of one update. At least one required message that failed then passes, and
  none that passed fails.
- It never changes the order of the updates under a field, whatever their kind and whatever the rules.
- It promises nothing else about messages that aren't required. One that was heard may be lost.
- Of the delays that keep that order, none of fewer tenths of a second would do, for any update, and
  it gives up only if no number of tenths up to ten seconds would. A delay that falls between two
  tenths isn't tried, and none goes past the two-minute mark.

### Checked as it runs

- A scenario is checked whenever it's edited or opened: its limits, that its ids differ, that each
  event's field exists, that it has a speed, that no typing is required, and that only an update
  under a field is tied. The proofs rely on this.
- Each focus move and update is checked to have at least one word.

### Only tested

These are compared with a plain script and a plain tick-by-tick reader, on generated scenarios at
all six speeds. Those two share no code with the real ones but the type of a message, and are in the
plain_*.tests files.

- What becomes of a message that begins at the very instant of an interruption, and that a stale one
  is skipped at its turn and no sooner.
- That a notice whose turn comes at the very instant of a newer one isn't replaced.
- That with **Keep only a field's latest notice** off, every outcome and verdict is as it was before
  there was such a switch.
- What a key's echo says, when a focus move or an echo goes stale, and that events on one track at
  one instant go in the order that they were added, as do updates that appear together under a field.
- Which of two events at one instant a warning names.
- The numbers and names that the claims take on trust: each speed, each pace of typing, the order of
  the tracks, and what's said after a field's label.
- The words that are sent to the voice.

What **On the screen** scrolls to is checked against the plain reader on eight generated forms, in
Chromium, at two sizes of window.

Examples alone test where text is split into words, which languages are warned of, the wording of each
outcome, the lanes' counts, the picture of the form, that older work opens with the same outcomes, and
all that the page draws, edits and saves, including that it hands the rules the right scenario. Nobody
has listened to the voice, or tried this page with a real screen reader.

## Where the brief was silent

The owner decided these:

- A required message that finishes stale passes, and a passing verdict names the first such message.
  **Try a delay** may count that as a pass too.
- Delays stay in tenths of a second.
- A replacement never passes another routine notice, even if its field is put off again and again.
  The newer notice replaces the older even if it's later lost itself.
- A message whose turn comes at the very instant of an interruption has begun, and is cut off. Each
  key that interrupts can cut off another message, even if it isn't echoed.
- A focus move doesn't say what's typed in its field, and letters are never spelled out. **Both can
  make a pass too hopeful.** A designer can allow for them by putting the value in the field's hint,
  or spaces between the letters, as in "H M R C".
- A browser's crash may lose the last minute of edits. **Save file** is the safeguard.

These were decided along the way:

- A message is *stale* if the reader begins it once its update has left the page, or once the focus
  has left its field.
- A focus move doesn't go stale because an update in it leaves the page. Only that update does.
- "First", "earliest" and "last" go by the timeline, and not by when the reader gets to a message.
- A tie goes with an update that's moved to another field.
- The row of an untied update that's lost says that no focus move reads it.
- **Only lost or stale** keeps an update whose own message is lost, even if a focus move finishes it.
- A lane counts messages, so an update that's never read isn't among its lost ones. It mentions
  echoes only if some are lost or stale.
- For an update that's never read, **Show me** and the report go to where it appears.
- An echoed key counts as a word. A digit is one from 0 to 9 in any script, so "½" and "²" aren't.
- **Sound** leaves out the word that a message is cut off at, even a number that was partly said.
- The presets imitate no real product, so a pass here is no substitute for testing with real readers.
- A message that ends just as another arrives was heard. Events at one instant go in the tracks'
  order, and then in the order that they were added.
- With "Each word", a word is echoed at the key that ends it: a space, the last key of its typing
  event, or a key whose next one goes to a different field. No field counts as a field of its own.
- Typing can't be required.
- A full queue turns away the newest notice, unless that replaces another.
- Of two notices that come under one field at one instant, the one that was added last is the newer.
- Pressing a preset turns off **Keep only a field's latest notice**, as it sets every other rule.
- A scenario has up to 60 events, which start within two minutes, and up to 8 fields.
- Words and hints take up to 400 bytes, and keys up to 60. A field that grows past that keeps what
  last fitted.

## The code

The rules are in site/src, the page's vars in site/src/state, and its views in site/src/views. It
uses Stet's look, data table, undo, tabs, menus, dialog, toasts, tooltips, shortcuts, file button and
icons. It leaves out extra/sortable, since events are dragged to a time and not into an order;
extra/zoomable, since the timeline stretches along one axis and its text mustn't; extra/panes, since
the page scrolls as a whole; and the combobox, since no list of choices is long.
