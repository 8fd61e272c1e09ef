# Reviews

## 2027-01-09, after "Keep only a field's latest notice"

**No bug found.** All of this was tried on the built page, in Chromium.

- 1,500 generated scenarios, with many ties, odd text and every kind of rule, against a separate
  model of README.md's rules. About 300 had a replacement. The report, the verdict's counts, the
  lanes' counts, and the form, speech and queue while scrubbing all agreed.
- About 2,900 random edits through the page's controls, with Undo, against the same model. Some 60
  of them were **Try a delay**, and each matched a search of every delay.
- Drags and Escape, double presses, refused text, two tabs, full and unreadable storage, replacing
  work and getting it back, a file that's old, empty or cut short, the report's pages, and a phone's
  width.
- 60 events at six speeds. The slowest was 3,600 waiting keys, which took 4 s to open and about 1 s
  for an edit or a scrub.

Nobody listened to the voice, or used a real screen reader.

### For the owner to decide

Each of these follows the rules as README.md gives them, but could hurt a user. The speed is 150 wpm,
the rules are Typical, and the switch is on. As in the ticket, "Your answers have been saved" is heard
from 0 s to 2 s, and Nine and Four are "Nine streets match" and "Four streets match", under Street.

1. **Try a delay can pass a scenario by losing the newest notice.** Nine is required and comes at
   1 s, and Four comes at 1.2 s, so Nine fails. The button moves Nine to 1.3 s, where it replaces
   Four. The verdict is "Passing", and the visitor hears only the old count. Neither the toast nor
   the verdict says that Four is now lost, though the report and the lane do. Should the search keep
   a field's notices in order, or warn when it loses a message that isn't required?
2. **README.md's open question can change a verdict.** Nine comes at 0.5 s, "Two towns match" under
   Town at 0.7 s, and a required Four at 1 s. The focus moves to Town at 3.5 s. Four goes behind
   Town's notice, is cut off at its first word, and fails. In Nine's place, as the ticket asks, it
   would be heard by 3.2 s. A field can also be put off again and again. Send Nine at 0.5 s, and then
   five of each every 1.2 s: Town's notice from 1.5 s, and Four from 1.8 s. All five of Town's are
   heard, and nothing under Street until 8 s, where Nine's turn was at 2 s.
3. **A notice can be replaced by one that's never spoken.** Turn on "Skip messages that have gone
   stale". Nine is required and comes at 0.5 s, and "Checking" is under Street from 1 s to 1.5 s.
   Nine is replaced and "Checking" is skipped, so neither is heard, though Nine is still on the page.
   The verdict does fail. With the switch off, it passes.
4. **An interruption that keeps the queue loses a notice whose turn comes at that very instant.**
   Nine is required and comes at 0.5 s. If the focus moves to Town at 1.9 s, Nine stays in the queue
   and passes. At 2 s, it's "Cut off at “Nine”" with no time spoken, and fails. The switch plays no
   part, and this errs toward failing.
5. **Letters that a reader may spell out are timed as one word, with no warning.** With nothing else
   on the timeline, a required "Call HMRC DVLA" at 0 s passes, though an urgent alert comes at 1.2 s.
   Spelled out, it would take 3.6 s. Government forms have many such names.
