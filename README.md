# Subscriber Revenue Ticker

A live terminal screen that explains every change in monthly revenue as a signup, upgrade, downgrade, departure or return. It follows a file of billing notices, and moves trials and grace periods along with the clock.

```
 $64.33 a month  +$9.00 this month                     10 Mar 2027 09:30:00 UTC
╭ March 2027 ──────────────────────────────╮╭ Who remains ─────────────────────╮
│Opening           4                 $55.33││Signup   New Jan Feb Now          │
│Signups           1 █████████▏     +$19.00││Mar 2027   1           1          │
│Returns           1 ████▍           +$9.00││Feb 2027   2       2   2          │
│Upgrades          1 █████████▊     +$20.00││Jan 2027   3   3   2   2          │
│Downgrades        1 ████▉          -$10.00││                                  │
│Departures        1 ██████████████ -$29.00││                                  │
│──────────────────────────────────────────││                                  │
│Now               5                 $64.33││5 of 6 (83%) remain in all        │
╰──────────────────────────────────────────╯╰──────────────────────────────────╯
```

Below that are the latest changes, and the people to watch: those on trial, leaving, in their grace period or with a failed payment.

## Running it
`stet build` writes the program to tmp/main. Try it on a made-up business, in a terminal of at least 80 by 24:

    tmp/main --sample 600 > tmp/notices.jsonl
    tmp/main tmp/notices.jsonl

`--grace-days 14` changes the grace period from its usual 7 days.

| Key | What it does |
|-|-|
| Arrows, or h j k l | Move between the numbers, or through a list |
| Tab | Jump between the month and the grid |
| Enter | Open the people behind a number, and then one person's history |
| Esc | Go back |
| p | Open the failed payments |
| f | Mark the selected failed payment as followed up, or take the mark back |
| s | List the lines that couldn't be read, if there are any |
| q | Quit |

The notices are never written to. Marks are kept in ticker/follow-ups.json, under `$XDG_STATE_HOME` or else ~/.local/state.

## The notices
Each line is a JSON object. They can come in any order, and more than once.

```json
{"customer":"c1","at":"2027-01-02T09:00:00Z","type":"paid","plan":"Pro","cents":29000,"per":"year","until":"2028-01-02T09:00:00Z","name":"Ann Lee","email":"ann@example.com"}
{"customer":"c1","at":"2027-01-05T14:30:00Z","type":"canceled"}
```

Every notice has a `customer` id, a `type`, and the time `at` which it happened, which isn't when it was delivered. `name`, `email` and the `plan`'s name are optional, and other fields are ignored. A price is the `cents` that are billed `per` `month` or `year`.

| `type` | Also needs | What it means |
|-|-|-|
| `trial` | a price, `until` | They're on trial until then. A trial becomes revenue at its first payment. |
| `paid` | a price, `until` | They've paid up to then, and that's their plan now. Every renewal needs one. |
| `changed` | a price | Their plan is this from now on. |
| `failed` | | A payment failed. It stays open until one succeeds. |
| `canceled` | | They leave when their paid period ends, or at once if it already has. |
| `resumed` | | They took back a cancellation before the period ended. |

Someone whose paid period ends without a renewal or a cancellation still counts until the grace period is over. A yearly plan counts as a twelfth of its price, to the nearest cent. NOTES.md has the finer rules.

## What's proved
- Opening revenue plus the five kinds of change equals current revenue, to the cent. The two totals are worked out separately from the changes.
- Any two lists that have the same notices, however they're shuffled or repeated, give exactly the same people and histories.
- Given one customer's notices, they're active at every moment that they've paid for, even if they cancel. They're never revenue before a payment or after its grace period, and if their last notice is a cancellation, they get no grace.
- A change is called a signup, return, upgrade, downgrade or departure exactly when the customer's revenue did that, and nobody signs up twice.
- A yearly price is converted to the nearest cent.

## What's only tested
- Reading the file, splitting its notices by customer, and finding where a month starts.
- Which plan someone is on, and the finer rules. The revenue and its changes are compared with a day-by-day model, on generated notices.
- The grid and the groups to watch, and that the people behind each number add up to it.
- The screens and keys, and following the file and the clock.
- Saving follow-ups, including on a failing disk, through a power cut and from two copies at once.

The whole file is read again whenever it changes, and the screen waits for that. It takes about 0.1 s and 55 MB for 5,000 customers (33,000 notices), and about 2 s and 1 GB for 100,000.
