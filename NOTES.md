# Notes

## Open questions
SPEC.md is a short brief. These were decided without the owner, and each changes the totals.

- **What does a notice look like?** The brief names no billing provider, so the ticker reads a small format of its own, with one JSON object on each line. README.md describes it.
- **Does a trial become revenue when it ends?** Only once it's paid for. Counting it sooner would show a signup and a departure for everyone who never pays.
- **How long is the grace period, and when does it start?** It's 7 days unless `--grace-days` says otherwise. It starts when the paid period ends, whether a payment failed or no notice came at all, so retries don't prolong it.
- **Whose month is it?** Months begin at midnight UTC.
- **Which currency?** All amounts are taken to be in one currency, and are shown as dollars.

## Rules that must always hold
1. Opening revenue plus all the listed changes equals current revenue, to the cent.
2. Someone who cancels stays active until their paid period ends, and no longer.
3. Duplicate or shuffled notices produce the same totals.
4. Nobody counts as revenue before they've paid, or after their grace period has run out.
5. Every change has the right name. In particular, nobody signs up twice: coming back is a return.
6. The people behind a number add up to that number.
7. A follow-up that's shown as marked has been saved, and marking one changes no total and no notice.
