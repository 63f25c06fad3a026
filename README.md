# Subscriber Revenue Ticker

The ticker is for a solo developer whose billing notices pile up in a file. It follows that file on a live terminal screen, and explains every change in monthly revenue as a signup, upgrade, downgrade, departure or return. Trials and grace periods move along with the clock.

```
 $64.33 a month  +$9.00 this month                     10 Mar 2027 09:30:00 UTC
╭ March 2027 ──────────────────────────────╮╭ Who remains ─────────────────────╮
│Opening           4                 $55.33││Signup   New Jan Feb Now          │
│Signups           1 █████████▏     +$19.00││Mar 2027   1           1          │
│Returns           1 ████▍           +$9.00││Feb 2027   2       2   2          │
│Upgrades          1 █████████▊     +$20.00││Jan 2027   3   3   2   2          │
│Downgrades        1 ████▉          -$10.00││                                  │
│Departures        1 ██████████████ -$29.00││                                  │
│──────────────────────────────────────────││                                  │
│Now               5                 $64.33││5 of 6 (83%) remain in all        │
╰ [ earlier  ] later  m trend ─────────────╯╰──────────────────────────────────╯
```

The left side leads from the month's opening revenue to today's. The grid on the right shows how many people from each signup month still pay. Below the month are the people to watch, who are on trial, leaving, in their grace period or have a failed payment, and then the latest changes.

## Running it
Build the program, make up a business, and watch it in a terminal of at least 80 by 24:

```sh
stet build
tmp/main --sample 600 > tmp/sample.jsonl
tmp/main tmp/sample.jsonl
```

Move to a number with the arrow keys, and press Enter to see the people behind it. Press Enter again to see one person's history. To chase failed payments, press p on the dashboard, and then f on each one that you've followed up.

| Key | What it does |
|-|-|
| Arrows, or h j k l | Move between the numbers, or through a list |
| Tab | Jump between the month and the grid |
| Enter | Open the people behind a number, and then one person's history |
| Esc | Go back, or on the dashboard return to this month |
| [ and ] | Show the month before, or the month after |
| m | Open the trend |
| p | Open the failed payments |
| f | Mark the selected failed payment as followed up, or take the mark back |
| s | List the lines that couldn't be read, if there are any |
| q | Quit |

Someone whose paid period ends without a renewal or a cancellation still counts for a grace period of 7 days. `--grace-days 14` would make that 14.

The notices are never written to. Marks are kept in ticker/follow-ups.json, under `$XDG_STATE_HOME` or else ~/.local/state.

## Writing your own notices
The format is the ticker's own, and not a billing provider's. Each line is a JSON object. They can come in any order, and more than once.

```json
{"customer":"c1","at":"2027-01-02T09:00:00Z","type":"paid","plan":"Pro","cents":29000,"per":"year","until":"2028-01-02T09:00:00Z","name":"Ann Lee","email":"ann@example.com"}
{"customer":"c1","at":"2027-01-05T14:30:00Z","type":"canceled"}
```

Every notice has a `customer` id, a `type`, and the time `at` which it happened, which isn't when it was delivered. `name`, `email` and the `plan`'s name are optional. A field that the ticker doesn't know is ignored, but each one that it knows has to be valid. A price is the `cents` that are billed `per` `month` or `year`. All amounts are taken to be in one currency, and are shown as dollars. A yearly plan counts as a twelfth of its price, to the nearest cent.

A customer has one plan at a time, and a later notice's plan replaces the one before. So two subscriptions need two `customer` ids.

| `type` | Also needs | What it means |
|-|-|-|
| `trial` | a price, `until` | They're on trial until then. A trial becomes revenue at its first payment. |
| `paid` | a price, `until` | They've paid up to then, and that's their plan now. Every renewal needs one. At a price of 0 it buys no time, and changes the plan unless they're on trial. |
| `changed` | a price | Their plan is this from now on. |
| `failed` | | A payment failed. It stays open until one succeeds. |
| `canceled` | | They leave when their paid period ends, or at once if it already has. |
| `resumed` | | They took back a cancellation before the period ended. |
| `refunded` | | Their latest payment of more than $0, at or before this time, was given back in full. |

## Taking the figures out
`--months` prints every month's figures as CSV, and `--changes` prints one month's changes. They need no terminal, save nothing, and honor `--grace-days`. In this example Ann pays for a year, and Cy pays for one month and never renews:

```sh
cat > tmp/notices.jsonl <<'END'
{"customer":"c1","name":"Ann","at":"2026-10-10T00:00:00Z","type":"paid","cents":29000,"per":"year","until":"2027-10-10T00:00:00Z"}
{"customer":"c2","name":"Cy","at":"2026-10-05T00:00:00Z","type":"paid","cents":900,"per":"month","until":"2026-11-05T00:00:00Z"}
END
tmp/main tmp/notices.jsonl --months
```

That prints a row for each month up to this one, and begins with these:

```csv
month,opening,signups,returns,upgrades,downgrades,departures,closing,subscribers,churn,retention
2026-10,0.00,33.17,0.00,0.00,0.00,0.00,33.17,2,,
2026-11,33.17,0.00,0.00,0.00,0.00,-9.00,24.17,1,50.0,72.9
```

`tmp/main tmp/notices.jsonl --changes 2026-10` then shows who was behind October's signups:

```csv
at,customer,name,kind,amount
2026-10-05T00:00:00Z,c2,Cy,signup,9.00
2026-10-10T00:00:00Z,c1,Ann,signup,24.17
```

Changes are in order of time and then of id, and their times are UTC, with any fraction of a second dropped. A name or id that starts with `=`, `+`, `-` or `@` gets an apostrophe in front, and each control character becomes a space. A field with a comma or a double quote is quoted.

Lines that couldn't be read are counted on standard error, and the exit code is still 0. It's 1 for a file that can't be read, or output that can't be written. It's 2 for a month that's malformed or isn't one of the months, or for more than one of `--months`, `--changes` and `--sample`.

## Limits
These can give figures that you don't expect. Only a skipped line comes with a warning.

- A refund can't name an older payment, or a part of one. So a second refund doesn't reach the payment before, and a notice for a partial refund takes back the whole payment.
- A monthly payment can [end a year early](#from-a-year-to-a-month). The rest of the year is then dropped even if it wasn't credited, and a refund doesn't bring it back.
- A switch to monthly that runs out within 31 days of the yearly payment never lapses within the year. It may be a late charge for the month before, so it only sets the plan. Someone who really does switch that soon, and pays nothing more, counts at the monthly price for the rest of the year.
- A successful retry undoes a cancellation, as any payment that extends the paid period does.
- During a trial, moving to a free plan takes a `changed` notice, since a `paid` notice for $0 may just be the trial's invoice.
- A trial that starts during a paid period is lost whole, so a $0 notice that comes with it is a move to a free plan.
- A known field with a bad value gets its line skipped, even if that type of notice doesn't need the field. For example, a refund that says `"cents":-29000` isn't counted.
- All files of notices share their marks, so failures with the same customer id and time in two files have one mark.
- An edit that keeps the file's size and time of modification isn't seen until the next change or a restart.

## What's proved
The proofs start from the notices that were read from the file, and stop at the numbers that the screens and the exports are given. They hold for any notices, in any order.

**Who counts**

Here a payment is a `paid` notice for more than $0. Someone who is active counts at their plan's price, which may be $0.

- Each notice goes to its own customer. Nobody is lost, made up or counted twice.
- Shuffling or repeating the notices gives exactly the same people and histories.
- A customer is active at every moment that they've paid for, even if they cancel, unless that very payment has been refunded, or a monthly payment has since ended a year early.
- They're active through the grace period too, if they've never canceled, and haven't started a trial or moved to a free plan since paying. A refund only costs them that if it's of that very payment, or comes once its period is over.
- Once a monthly payment has ended a year early, no earlier payment keeps them active, and no earlier cancellation costs them their grace.
- Nobody is revenue before a payment of their own, or after its grace period.
- Someone who has gone doesn't count again until they pay. Nor does someone who is on a free plan when their paid period ends, whatever plan they pick next.
- Someone who cancels is gone when the time that they had paid for ends, unless they've since resumed during a paid period, paid for more without getting it back, or ended a year early. A failed payment, a change of plan, a trial or a notice that's still to come can't keep them.
- An active customer counts at the price in their latest `paid` or `changed` notice, passing over any payment that has been refunded. That's so for all the time that they have left, even if they paid for it at another price. A yearly price is converted to the nearest cent.
- While a trial runs, its plan is the one in their latest `trial` or `changed` notice, and never that of a `paid` notice for $0.
- Adding a notice to a file, even a refund, changes nobody's revenue before that notice's time.

**Refunds**
- Neither a refunded payment's time nor its price counts again. Anyone who is revenue is within the period, or the grace, of a payment that hasn't been refunded, and their price is from a notice that hasn't been.
- After a refund, and until they pay again, they only count for a payment that still had time left when it came, and for that payment's grace.
- A refund changes no trial, and settles no failed payment. It only changes the plan if it leaves paid time.
- A refund changes no figure for someone who has never paid, or hasn't paid since their last refund.

**The numbers**
- In every month, opening revenue plus the five kinds of change equals closing revenue, to the cent, and that closing is the next month's opening. The two totals are worked out separately from the changes.
- The months run from the first signup's to this one. The headline has today's revenue and this month's change, whichever month is shown.
- Every change in anyone's revenue up to now is listed once, in its own month and no other, with its own person, time and amount, even if it cancels out another. Nothing else is listed, and each line totals its own kind.
- A change is called a signup, return, upgrade, downgrade or departure exactly when the customer's revenue did that, and nobody signs up twice.
- Everyone who has signed up is in the grid once, in the month when they first became revenue. A cell counts those of them who were paying at that month's end, or now.
- A month runs from its first instant to its last, by the standard library's calendar.
- The list behind any number, in any month, has as many rows as that number says. Where the number has an amount, the rows add up to it.
- The trend and `--months` are given every month, with the same opening, five totals, closing and subscribers as the dashboard has for it. The counts and amounts that go into churn and retention are right, and a share is rounded to the nearest tenth of a percent, with halves going up. Which is divided by which is only tested.

**Follow-ups**
- A change in the file or the clock never passes the selection, or an open history, to another person.
- The failed payment that's offered for marking belongs to the person whose history is open, or else to the one who is selected. That it's their latest failure, and that f saves just that one, is only tested.
- Saving a mark reports success only after the file of marks has been written. What's written there is only tested.
- Marking a payment changes no total.

## What's only tested
Most of this is compared with a slow model of the business, which lives through generated notices in order. Those fall at midnight, in the afternoon and at a day's last instant, around year ends and leap days, and have awkward names and addresses.

- The file's lines are read as the right notices, and each person goes by their latest name and address.
- Each group to watch has the right people at the right prices. A list's rows name the right people, in the right order.
- A $0 notice's `until` changes no figure. Such a notice can't hide a payment at the same instant, and it settles a failed payment.
- A refund that leaves paid time gives the same revenue from then on as if the payment had never been made.
- The finer rules are followed, such as which of two payments or plans at one instant goes last, that resuming or renewing brings back the grace period, and which cause a departure is given.
- The screens draw the right numbers. The amounts on the dashboard, in the trend, in the lists and in the histories are read back off the screen, added up and compared with the model's, and so are the grid's counts. A history names each deadline that passed, even one that falls on a notice.
- The exports print the model's figures, make each name safe, and exit with the right codes.
- The keys work, the chosen month stays chosen, and the screen follows the file and the clock. A selection is kept while its row is listed, and only a move selects someone.
- The marks on the screen are those on the disk. They're written correctly even on a failing disk, through a power cut and from two copies at once.

## What's checked as it runs
The program may only read its file of notices, and may only write in its own state folder. The proofs are about calls that return: an overflow or a bad index would be a panic, and not a wrong number.

## More about the screens
### Lists
A list opens on its first row, and the selection stays with its person as the list changes. If their row drops off, nobody is selected until you move: no row is highlighted, no address is shown, and f and Enter do nothing. The first Up, Down, j or k selects the row that's now in that position, or the last row if the list is too short. A history that's open stays open.

### Earlier months
The months run from the first signup's to this one, with no gaps. Without a signup there's only this month. An earlier month closes at its last instant, and this one closes now. A late notice corrects the months that it affects.

An earlier month has its own opening, changes and closing, and Enter lists their people with the plans and amounts that they had then. The headline, "To watch", the grid, histories and follow-ups stay about today, and say so. The month stays chosen as the file and the clock move on. If it's no longer one of the months, its list closes and the dashboard returns to this month.

### The trend
This is a live table of the months, newest first, with a star on this one since it's unfinished. Enter shows the selected month on the dashboard. Each row has closing revenue, net change, subscribers (those paying at the close), and:

- **Churn:** of the people paying at the opening, the share who aren't paying at the close.
- **Retention:** what those same people pay at the close, as a share of opening revenue.

Paying means adding more than $0 to revenue. Both are percentages to one decimal, with halves rounded up, or a dash if nobody was paying at the opening.

## The finer billing rules
NOTES.md has the rules for rarer cases than these.

### Free plans and trials
A free plan has no grace period. At or after the end of the paid period, someone who leaves a free plan is revenue only once they pay.

From a trial's first instant until just before its end, a `paid` notice for $0 leaves its plan alone, and still settles a failed payment.

### From a year to a month
A `paid` notice for a monthly plan, at more than $0, ends a year early when both of these are true:

- The paid period was bought, or last extended, by a payment for a yearly plan.
- The monthly notice's `until` is before that period's end, and more than 31 days after that yearly payment's `at`.

The paid period then ends at that `until`. It's a new period like any other: it undoes an earlier cancellation, and is followed by grace unless they cancel again. The rest of the year never comes back, and earlier revenue stays as it was. Nothing else but a refund shortens a period, not even a `changed` notice.

### Refunds
From a refund on, the time that its payment bought no longer counts. Usually the customer leaves at once, with no grace, as a departure whose cause is "refunded". If an earlier payment still has time left, as when an early renewal or the charge for an upgrade is refunded, they keep that time, and the grace that it would have had. From the refund on, their plan is the one that they'd have without the refunded payment, so a `changed` notice stands, whether it came before or after. Going back to a free plan is a departure whose cause is "refunded".

Revenue before the refund stays as it was, and a later payment counts as any other does. A refund goes after the customer's other notices at the same instant. It changes no trial, and settles no failed payment. It changes no figure if they've never paid, or if their latest payment has already been refunded.

## Speed
The whole file is read again whenever it changes, and the screen waits for that. It keeps the old figures until the new ones are ready, so it needs about twice the memory of an export. These figures were measured on files from `--sample`:

| Customers | Notices | Time to export, or to open the screen | Memory for an export | Memory for the screen, once the file has changed |
|-|-|-|-|-|
| 5,000 | 33,000 | 0.03 s | 26 MB | 57 MB |
| 100,000 | 665,000 | 0.5 s | 450 MB | 980 MB |
