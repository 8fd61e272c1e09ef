# Reviews

## 2027-01-09, after "Keep only a field's latest notice"

**No bug found.** All of this was tried on the built page, in Chromium.

- 1,500 generated scenarios, with many ties, odd text and every kind of rule, against a separate
  model of README.md's rules. About 300 had a replacement. The report, the verdict's counts, the
  lanes' counts, and the form, speech and queue while scrubbing all agreed.
- About 2,900 random edits through the page's controls, with Undo, against the same model. Some 60
  of them were **Try a delay**, and each matched a search of every delay.
- Drags and Escape, double presses, refused text, two tabs, full and unreadable storage, replacing
  work and getting it back, a file that's old, empty or cut short, the report's pages, and a phone's
  width.
- 60 events at six speeds. The slowest was 3,600 waiting keys, which took 4 s to open and about 1 s
  for an edit or a scrub.

Nobody listened to the voice, or used a real screen reader.

### For the owner to decide

Each of these follows the rules as README.md gives them, but could hurt a user. The speed is 150 wpm,
the rules are Typical, and the switch is on. As in the ticket, "Your answers have been saved" is heard
from 0 s to 2 s, and Nine and Four are "Nine streets match" and "Four streets match", under Street.

1. **Try a delay can pass a scenario by losing the newest notice.** Nine is required and comes at
   1 s, and Four comes at 1.2 s, so Nine fails. The button moves Nine to 1.3 s, where it replaces
   Four. The verdict is "Passing", and the visitor hears only the old count. Neither the toast nor
   the verdict says that Four is now lost, though the report and the lane do. Should the search keep
   a field's notices in order, or warn when it loses a message that isn't required?
2. **README.md's open question can change a verdict.** Nine comes at 0.5 s, "Two towns match" under
   Town at 0.7 s, and a required Four at 1 s. The focus moves to Town at 3.5 s. Four goes behind
   Town's notice, is cut off at its first word, and fails. In Nine's place, as the ticket asks, it
   would be heard by 3.2 s. A field can also be put off again and again. Send Nine at 0.5 s, and then
   five of each every 1.2 s: Town's notice from 1.5 s, and Four from 1.8 s. All five of Town's are
   heard, and nothing under Street until 8 s, where Nine's turn was at 2 s.
3. **A notice can be replaced by one that's never spoken.** Turn on "Skip messages that have gone
   stale". Nine is required and comes at 0.5 s, and "Checking" is under Street from 1 s to 1.5 s.
   Nine is replaced and "Checking" is skipped, so neither is heard, though Nine is still on the page.
   The verdict does fail. With the switch off, it passes.
4. **An interruption that keeps the queue loses a notice whose turn comes at that very instant.**
   Nine is required and comes at 0.5 s. If the focus moves to Town at 1.9 s, Nine stays in the queue
   and passes. At 2 s, it's "Cut off at “Nine”" with no time spoken, and fails. The switch plays no
   part, and this errs toward failing.
5. **Letters that a reader may spell out are timed as one word, with no warning.** With nothing else
   on the timeline, a required "Call HMRC DVLA" at 0 s passes, though an urgent alert comes at 1.2 s.
   Spelled out, it would take 3.6 s. Government forms have many such names.

## 2027-01-09, a second look

**Three small bugs, and none gives a wrong verdict.** This review looked where the one above didn't.
All of it was tried on the built page, in Chromium, with touch and high contrast emulated.

- About 9,700 random presses, drags and keys, mixed with playing, sorting, zooming, searching and
  keys pressed during a drag. Nothing panicked. Some 630 times, the verdict, the timeline and the
  report were compared with a fresh tab on the saved work, and they agreed.
- Touch, high contrast, the browser's own undo in a text box, held keys, and the words sent to the
  voice.
- Blocked storage, going Back to the page, a frozen tab, and a tab of an older build left open beside
  this one, which says that it can't save and overwrites nothing.
- Saving and opening files with odd characters, and files that an editor has rewritten.
- **Try a delay** on a full, ordinary form: 60 events, 450 keys and six speeds took 7 s to give up.

Nobody listened to the voice, or used a real screen reader or touch screen.

### Bugs

Unless one says otherwise, start from "A timeout talks over an error".

1. **After a drag by touch, an event's settings show the wrong time, and the drag can be lost.** On a
   tablet, tap "Draft saved", and type 5 in "Happens at". Then drag the event to 8 s with a finger.
   The box should say 8, as it does after a drag by mouse. It still says 5, above outcomes that are
   for 8 s, until the box loses the focus. Press Backspace there, and the event jumps to 4.5 s, where
   it was before both edits. Undo brings 8 s back. "On the page for" also keeps its old number when
   the event's end is dragged.
2. **A click is lost after refused text.** Pick "Draft saved", type 500 in "Happens at", and click
   the box beside "Required". It should be ticked, since that's what was pressed. The box moves up
   from under the pointer, and the event stays unrequired.
3. **A cut misquotes a word that ends in three dots.** On an empty timeline, a required notice
   "Saving..." comes at 0 s, and an urgent alert at 0.2 s. README.md says that a cut names the whole
   word as written, so it should be “Saving...”, or “Saving” as for a word with one period. The
   verdict and the report say “Saving..”.

### For the owner to decide

None of these breaks a rule in README.md, but each could hurt a user. The speed is 150 wpm, and the
rules are Typical.

1. **A focus move doesn't say what's been typed in its field, so a pass can be too hopeful.** Real
   readers usually do. "An error that's read again with its field" passes, and the visitor comes back
   to a box that holds "N19". Put "N19" at the start of the hint to stand for that, and it fails, cut
   off at “your”. Should the value be read, or the verdict warn that it isn't?
2. **A tied update can be spoken long after it has left, with no stale warning.** Street's hint is
   "For example, 14 Mill Road". A required "Nine streets match" is under Street from 0 s to 1.1 s, and
   is read only with its field. The focus moves there at 1 s. Its words begin at 4.6 s, yet its row
   says "Heard, in full, at once". Should staleness go by when the update's own words begin?
3. **Keys that aren't echoed use up a queue that they're said to keep.** "Your answers have been
   saved" comes at 0 s, a required "Nine streets match" at 0.5 s, and "Two towns match" at 0.6 s.
   "Mill" is typed from 1 s, at 4 keys a second. With "Each character", both waiting notices are
   heard. With "Each word", each key lets one begin and the next key cuts it off, so both are lost.
   "Nothing" fails too. This errs toward failing.
4. **The form can hide the error that's being spoken.** The form has four text boxes. The focus moves
   to the last at 0 s, and a notice comes under it at 2 s. Press Play. The notice is read out, but it's
   below the edge of "On the screen" until that's scrolled by hand.
5. **With high contrast (forced colors), nothing marks the word that's being spoken.** The lanes also
   lose their blocks and their stale stripes, and the followed lane's counts are gray on dark blue.
   The verdict and the report can still be read.
6. **Try a delay says "Try fewer words" where that can't help.** The only event is a required
   "Error" that's read only with its field. What it lacks is a focus move.
