# What Gets Read Aloud

A blind visitor can miss a form's error because another announcement cuts it off. This page lets a
designer find that out first. It plays a timeline through a simplified screen reader at several
speeds, and shows which messages are delayed, cut off, stale or never heard.

It's written in Stet, whose pages are experimental. It has no server.

    stet run --watch    # serves it, with Node 22.15 or later
    stet test           # needs Chromium too
    stet prove

## Using it

- **Place events** on the four tracks with **+** or a double click. Drag one to move it, or use the
  arrow keys, with Shift for whole seconds. Pick one to change its words or make it **required**.
- **Choose the reader's rules** and speeds under *Screen reader*, and your own fields under *Form*.
- **Scrub** the ruler or press **Play** to see the form beside the words being spoken and those that
  wait. Press a speed's lane to follow that run. **Sound** reads it in the browser's voice.
- **Read the verdict** at the top and the report at the bottom. **Try a delay** looks for the
  shortest delay to one of the updates involved that lets a failing message through.
- Work is kept in the browser, can be undone, and can be saved as a file. **Start from** has examples.

## The rules that it keeps

These are **proved** for every list of messages, every choice of rules and every speed:

- Every message ends up heard in full, cut off at the word that was being spoken, or dropped with a
  cause. A message that's blamed did arrive at that instant, and was allowed to interrupt. One that's
  skipped as stale was stale. That a queue was really full is only tested.
- A routine notice never cuts off or clears another message, and notices are spoken in their order.
- No two messages are spoken at once.
- If alerts are protected, each is heard in full unless it has gone stale.
- A required message fails exactly if it doesn't get the time for all its words in one of the runs,
  and there's a run for each chosen speed.

The claims are in site/src/reader.stet and rehearsal.stet, and promises.stet defines their terms.

These are **only tested**: that each setting interrupts or reorders when it should, and that speech
starts as soon as it can, which are compared with a plain tick-by-tick reader on generated input;
turning events into messages, including which are required and when they go stale; the search for a
delay; and all that the page draws, edits and saves. The words sent to the voice are tested, but
nobody has listened to it, or tried this page with a real screen reader.

## Where the brief was silent

- **Open question:** should a required message fail if it finishes but is stale? Here it passes, and
  the verdict warns of it.
- A message is *stale* if the reader begins it once its update has left the page, or once the focus
  has left its field.
- Every word takes the same time, and an echoed key counts as a word. The presets imitate no real
  product, so a pass here is no substitute for testing with real readers.
- A message that ends just as another arrives was heard. Events at one instant go in the tracks'
  order, and then in the order that they were added.
- A key interrupts even if it isn't echoed. Typing can't be required.
- A full queue turns away the newest notice.
- A scenario has up to 60 events, which start within two minutes, and up to 8 fields.

## The code

The rules are in site/src, the page's vars in site/src/state, and its views in site/src/views. It
uses Stet's look, data table, undo, tabs, menus, toasts, tooltips, shortcuts, file button and icons.
It leaves out extra/sortable, since events are dragged to a time and not into an order;
extra/zoomable, since the timeline stretches along one axis and its text mustn't; extra/panes, since
the page scrolls as a whole; the combobox, since no list of choices is long; and dialogs, since Undo
takes the place of asking first.
