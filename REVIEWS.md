# Reviews

## 7 January 2027, at ef3cd7c
No bug was found. Several documented limits give figures that could mislead, and are listed below.

### What was tried
All of it was on the built program.

- **Billing rules:** both exports against a separate model, for 60,000 random customers with shuffled, repeated and same-instant notices of all seven types, and 0, 7 and 40 days of grace. Every change and every month agreed.
- **Input:** offsets, leap seconds, the years 0 and 9999, a byte order mark, CRLF, repeated and nested fields, and names with formulas, escape codes or wide characters.
- **Files:** notices that were cut short, emptied, removed, replaced or reached through a link while in use, a pipe, and output to a full disk. Follow-ups that were cut short, removed, linked or shared by four copies.
- **Screens:** a refund that fell due while its person was selected, and 90,000 random keys, clicks, resizes and replaced files, with no panic.
- **Size:** 100,000 customers took 1 s and 450 MB to export, and their screens worked at 80 by 24.

### For the owner to decide
Each was seen, and the worst is first. Times are midnight UTC unless given, and October to December are in 2026. "Ann's year" is a payment of $290 a year on 10 October, until 10 October 2027. Only number 7 gives a warning.

1. **A refunded payment still sets the price, and can be the only reason that someone is revenue.** After Ann's year, she changes to a free plan on 1 November and departs. On 1 December she pays $790 a year, until 1 December 2027, and is refunded on 2 December. She stays a return of +$65.83, paid until 10 October 2027. Without that payment and its refund she counts for $0. Here the ticket's "changes no plan" conflicts with its "never again makes someone count as revenue" (rule 11 in NOTES.md), and the program follows the first. Without the free plan, a refunded upgrade leaves her at $65.83 in place of $24.17. Should the old price come back? This is the second open question in NOTES.md.
2. **Refunding a year after a switch to monthly takes back the month.** After Ann's year, she pays $29 a month on 20 December, until 20 January, and the year is refunded at that instant or just after. She departs that day, though she has paid for the month. If the switch and the refund are both later on 10 October, the refunded year is what's left, and she still counts at $29 in January. Should a refund be able to name its payment?
3. **Two refunds take back one payment, and a partial refund takes back all of one.** Ann's year is charged again on 11 October, and both charges are refunded, on 12 and 13 October. She still counts at $24.17, with nothing paid. With just Ann's year, a refund that says `"cents":500` makes her a departure.
4. **Refunding a mistaken monthly charge loses the year.** After Ann's year, she's charged $29 a month on 1 December, until 1 January, and that's refunded on 2 December. She departs that day, with ten months paid for. Should the year come back?
5. **Refunding a double charge costs the next renewal its grace.** Someone pays $29 on 1 November and again on 2 November, both until 1 December, and is refunded on 3 November. They renew at 01:00 on 1 December, and December lists a departure and a return. This is the first open question in NOTES.md.
6. **An early switch to monthly never lapses within the year.** An hour after Ann's year, she pays $29 a month until 10 November, and nothing more. She still counts at $29 in January.
7. **A field that a notice doesn't need can get it skipped.** A refund of Ann's year with `"cents":-29000` is an unreadable line, so she still counts at $24.17. So is a cancellation whose `plan` is an object. README.md says that "other fields are ignored". Should that cover these?
8. **A retry undoes a cancellation.** A renewal fails on 1 December, they cancel on 2 December, and the retry succeeds on 3 December, until 1 January. They still count on 7 January, in a grace period.
9. **Two smaller ones from NOTES.md.** Marking a failure in one file of notices also marks it in another that has the same id and time. An edit that keeps the file's size and time of modification leaves the old totals on the screen.

## 7 January 2027, at 6a57d7e
Two bugs were found. Both are about free plans, and give wrong revenue with no warning. Times are midnight UTC, November and December are in 2026, and grace is 7 days.

### Bug 1: a $0 notice's `until` can hide someone who has paid
A customer gets a free plan and pays for a year at the same instant. One checkout could write that, and so could a file whose times are only dates.

```json
{"customer":"c1","at":"2026-11-02T00:00:00Z","type":"paid","cents":0,"per":"month","until":"2099-01-01T00:00:00Z"}
{"customer":"c1","at":"2026-11-02T00:00:00Z","type":"paid","cents":29000,"per":"year","until":"2027-11-02T00:00:00Z"}
```

- **Right answer:** a signup of $24.17 on 2 November, and $24.17 a month now. NOTES.md says that a $0 notice's `until` "is ignored", and README.md that it "buys no time". So it can't be "the longer period" that goes last at one instant, and it isn't the dearer plan either.
- **What it did:** the headline and `--months` say $0.00, with no subscriber and no signup, and the grid is empty. With that ignored `until` changed to 2 December 2026, or to 2 November 2027, it gives the right answer. One second past the latter gives $0.00 again.

### Bug 2: leaving a free plan can be a return with nothing paid
A subscriber's month ends, and they move to a free plan. Three days later they pick a priced plan, and their card fails.

```json
{"customer":"c1","at":"2026-11-01T00:00:00Z","type":"paid","cents":2900,"per":"month","until":"2026-12-01T00:00:00Z"}
{"customer":"c1","at":"2026-12-01T00:00:00Z","type":"paid","cents":0,"per":"month","until":"2027-01-01T00:00:00Z"}
{"customer":"c1","at":"2026-12-04T00:00:00Z","type":"changed","cents":7900,"per":"month"}
{"customer":"c1","at":"2026-12-04T00:00:00Z","type":"failed"}
```

- **Right answer:** December has one change, the departure of $29.00 on 1 December. NOTES.md says that "someone who leaves a free plan is revenue only once they've paid, and only for the period that they paid for", and that "a free plan has no grace period".
- **What it did:** `--changes 2026-12` also lists a return of $79.00 on 4 December, and a second departure, of $79.00, on 8 December. With the dates moved so that today is between the two, the headline counts the $79.00. The same happens without the failure, or if a `changed` notice makes the plan free. If they pick the priced plan on 9 December, the answer is right.

### What was tried
All of it was on the built program, and away from what the last review covered. Only the first found a bug.

- **Rules that meet:** free plans with grace, trials and same-instant payments, judged by the words of NOTES.md and not by a model.
- **Follow-ups:** failures with fractions of a second, offsets, ancient dates and odd ids, marked and then seen after a restart. Bursts of keys that cross screens. An `XDG_STATE_HOME` that's empty, relative, a file, or removed while in use.
- **Command line:** odd file names, standard input, no environment, no terminal, repeated options, and 65,535 days of grace.
- **Screens:** long lists and histories scrolled to the end, amounts over a million, `NO_COLOR`, escape codes in plans and addresses, and skipped lines of 100,000 characters.
- **Signals and the clock:** the terminal is put back after Ctrl-C, SIGINT, SIGTERM and SIGHUP. Four deadlines that passed while the program was stopped all took effect.
- **A busy file:** with three notices arriving each second, keys were answered at once for 5,000 customers, and in under 2 s for 100,000.

### For the owner to decide
Each was seen, follows NOTES.md, and gives no warning. The last review's nine still stand.

1. **A $0 invoice for a trial makes the trial's plan free.** A trial of $29 a month runs from 22 December until 5 January, with a `paid` notice for $0 at its start. On 7 January it's gone from "On trial", though its first payment could still come. While such a trial runs, it shows $0.00 at stake. Should a $0 notice leave a trial's plan alone?
2. **A trial that starts just before a paid period ends is lost whole.** Someone has paid until 1 December and canceled. On 30 November they're given a trial until 30 January, to win them back. On 7 January they aren't under "On trial". Should the rest of the trial count?
