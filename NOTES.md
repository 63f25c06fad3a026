# Notes

## Open questions
None.

## Rules that must always hold
1. In every month, opening revenue plus all the listed changes equals closing revenue, to the cent, and that closing is the next month's opening. This month closes now.
2. Someone who cancels stays active until their paid period ends, and no longer. Nothing shortens that period but a monthly payment that ends a year early, or a refund of the payment that bought it, as README.md describes.
3. Duplicate or shuffled notices produce the same totals, and the dashboard, the trend and both exports agree on them.
4. Someone only counts as revenue within the period, or the grace, of a payment of their own. From its refund on, neither a payment's time nor its price counts, and a year that was ended early never counts again. Once the paid period is over, nobody goes from a free plan to being revenue without a payment.
5. Every change up to now is in exactly one month, and has the right name. In particular, nobody signs up twice: coming back is a return.
6. A refund changes no revenue before its own time.
7. In a `paid` notice for $0 that can be read, the `until` changes no figure.
8. The people behind a number add up to that number, in any month.
9. A follow-up is only ever marked, or unmarked, for the person who was selected or opened. One that's shown as marked has been saved, and marking one changes no total and no notice.

## Other rules

### Notices and files
- A notice is known by what it says, and not by an id. Two that differ in their time or their price are both applied.
- Notices of one customer at one instant are applied in the order trial, failed, paid at $0, paid at more, changed, resumed, canceled, refunded, and make at most one change. Of two payments or two trials the longer period goes last, and then the dearer plan does, as it does of two changes.
- A notice that's dated in the future takes effect when its time comes, so a future signup doesn't yet start the months. Its name and address are used at once.
- A line that can't be read is left out of the totals, with a warning on every screen. That includes an unknown type, a price over a billion dollars, an `until` that isn't after `at`, and a last line that's only half written.
- The file has to be there at the start, and is read again when it changes or is replaced. If it goes missing, the notices from before carry on with the clock, under a warning.
- If the file of follow-ups is damaged it's left alone, and nothing can be marked until it's mended or removed.

### Payments, trials and grace
- A payment that neither extends the paid period nor ends a year early, such as the charge for an upgrade, sets the plan and leaves the period and any cancellation alone.
- Ending a year early gives up all the time that was paid for before, whichever payments it came from. A month that's paid at the same instant as a longer year doesn't end it, since the longer period goes last.
- The grace period starts when the paid period ends, whether a payment failed or no notice came at all, so retries don't prolong it.
- Going from a free plan back to a priced one before the paid period ends counts at once, and is followed by grace. At or after that end, they're shown as having left without paying until they pay, even if both plans came at the same instant.
- Outside a paid period a trial notice always starts a trial, and so ends a grace period. A trial that has ended stays under "On trial" for a grace period, while its first payment may still arrive.
- A `paid` notice for $0 always settles a failed payment, and leaves a running trial's plan alone even if that trial has been canceled.

### Refunds
- Of two payments at one instant, a refund is of the one that goes last. `paid` notices with the same time, price and `until` are one payment, whatever names or address they give, and are refunded together.
- If a refund leaves time that was paid for earlier, that period is as it was before the payment, even on a free plan. A year can still be ended early, and a cancellation that the payment undid stands again, unless they've resumed since. Only a cancellation puts them under "Leaving". No refund brings back a trial that the payment ended, or a failure that it settled.
- A departure's cause is "refunded" if the refund took away paid time or grace, even if they leave later, or if it put them back on a free plan. So someone who never renews after a refunded early renewal is "refunded", and after a refunded double charge it's "payment never came". Someone who had already left, or was already on a free plan, keeps that standing.

### Figures
- Changes are named by monthly revenue. So moving to a discounted yearly plan is a downgrade, moving to a free plan is a departure, and a payment after the grace period is a return.
- Months begin at midnight UTC, and a change at that instant belongs to the new month.
- Churn and retention look only at the opening and the close. So someone who leaves and returns within a month hasn't churned, and someone who joins and leaves within one is in neither.
- The amounts under "To watch" are monthly prices at stake. They aren't part of the month's sum, and someone can be in more than one group.
- A failed payment is listed while its customer is a subscriber, or else for 30 days. A later failure, even a retry, needs its own follow-up.

### Screens
- In an earlier month's list, the column headed "Now" is about today, which shows who has left since.
- When the chosen month is lost, a list about today stays open, and so does a history. If the clock is set back into the chosen month, that's this month again, and the dashboard moves on with the clock.
- The trend's selection stays with its month, even when a new one begins. If that month is lost, the one that the dashboard shows is selected.
- While nobody is selected, Page Up and Page Down act as Up and Down do, and Home, End, the wheel and a click move as usual. Someone who drops off a list and comes back isn't selected again, and nor is the first person to arrive in an empty list.
- Esc followed at once by `[` is how a terminal begins an arrow key, so the two are lost if they arrive together, as they can while a large file is being read.

### Exports
- `--changes` sorts by the exact time, before its fraction is dropped, and then by the bytes of the id as the notices give it, so c10 comes before c2. Someone with no name goes by their id.
- In an export, the control characters are U+0000 to U+001F and U+007F to U+009F. A name that starts with one starts with a space, and gets no apostrophe.
