import ./examples { Example }
import ./rehearsal { Rehearsal }

fn described(fate: Fate) -> Text {
  messages = [
    Message(:notice, 1000, ["Draft", "not", "saved"], stale_at: 2000),
    Message(:focus, 2150, ["Name"]),
    Message(:notice, 4400, ["Draft", "saved"]),
  ]
  outcome = outcome_of_message(messages, 0, fate)
  "{outcome.headline}: {outcome.reason}"
}

expect described(:heard(1000, 1300)) == "Heard: in full, at once"
expect described(:heard(1900, 2200)) == "Heard late: in full, after waiting 0.9 s"

expect described(:heard(2000, 2300))
  == "Heard stale: in full, after waiting 1 s; it had already left the page"

expect described(:cut(1900, 2150, 2, 1))
  == "Cut off at “saved”: word 3 of 3, by the focus move at 2.15 s"

expect described(:cut(2000, 2150, 1, 1))
  == "Cut off at “not”: word 2 of 3, by the focus move at 2.15 s; it had already left the page"

expect described(:dropped(2150, :cleared(1)))
  == "Dropped: cleared from the queue by the focus move at 2.15 s"

expect described(:dropped(4400, :replaced(2))) == "Dropped: replaced by the routine notice at 4.4 s"

expect described(:dropped(2000, :out_of_date))
  == "Dropped: skipped, since it was stale when its turn came"

expect described(:dropped(1000, :queue_full)) == "Dropped: turned away, since the queue was full"

expect tally([Message(:typing, 0, [])], [:dropped(0, :out_of_date)]) == Tally {}

test "each run's lost and stale messages are counted" {
  rehearsal = Rehearsal(Example.timeout.scenario())
  tallies = rehearsal.runs.map(run => tally(rehearsal.messages, run.fates))
  expect tallies.map(it => (it.messages.lost, it.messages.stale)) == [(2, 1), (1, 0), (0, 0)]
}
