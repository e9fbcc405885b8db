# Reviews

## 2027-01-09, at 004a8d9

Two bugs. Neither is in the groups, counts, sizes or skipping.

### 1. Replacing a store's folder during a change loses a saved trade, or damages the new store

**A saved purchase is lost, with no warning.** Restore a backup by renaming it while one command is
running and another is waiting:

    awk 'BEGIN { for (i = 0; i < 1000000; i++) printf "buy\tA%d\tB%d\n", i, i }' > good
    (cat good; echo bad) > bad
    circles init s; circles buy s A B; cp -a s backup
    circles apply s bad & sleep 0.7      # still running, and refused at its last line
    circles buy s W1 W2 & sleep 0.3      # waits for it
    mv s s.old; mv backup s
    circles apply s good; wait
    circles group s W1; circles group s.old W1; circles check s

- Right: the purchase is in one of the two stores, or `buy` fails. Rule 5 says that a change which I
  was told is saved stays saved.
- Seen, in five runs of five: `buy` printed `no regrouping` and exited with 0. Both stores then said
  `no company is named W1`, and `check` said `ok`.

**A sound store is left damaged.** This takes just one command:

    circles init s; circles buy s A B; cp -a s backup
    circles apply s good & sleep 1       # still running
    mv s s.old; mv backup s
    circles stats s; wait; circles stats s

- Right: the restored store still opens, with all of the list or none (rule 4). Its three files were
  restored together, as NOTES.md asks.
- Seen: the first `stats` was right. `apply` exited with 0, and its trades were in `s.old`. After that,
  `stats` and `buy` on `s` exited with 3: `the store is damaged: the journal has lost commit 2`.
  Pointing a link `s` at another store during an `apply` (`ln -sfn b s`) damaged that store likewise.

### 2. A circle of two takes minutes if one of them has many owners

    circles init s
    awk 'BEGIN { for (i = 0; i < 500000; i++) printf "buy\tHolder %d\tBank\t0.0001\n", i }' |
      circles apply s
    awk 'BEGIN { for (i = 0; i < 500; i++)
      printf "buy\tBank\tHolder %d\t1\nsell\tBank\tHolder %d\n", i, i }' | circles apply s

- Right: seconds at most. A bank buys and sells stakes in its own shareholders, and no group ever has
  more than two members. README.md and NOTES.md say that a sale takes time in proportion to the size
  of its group, and warn only of large groups.
- Seen: the 1,000 trades took 213 s, or 34 s with 100,000 owners. The answers were right. One such
  `buy` or `sell` took 0.44 s, against the usual 10 ms. With every stake reversed, so that a fund
  holds 500,000 companies, the 1,000 trades took 2 s.

### Known gaps, for the owner to decide

Each is as README.md or NOTES.md says, and could still hurt a user.

- **Running a list again buys its sized stakes again.** With `--skip-bad` and output to a full disk,
  the exit code is 5 and the skipped lines are lost. Running it again to see them took `E F 1` to 2%,
  while its unsized line was skipped as already held. Running a whole list again after mending its
  bad lines would do the same. Should README.md warn of that?
- **Names that look alike are different companies,** so a circle is missed without warning. `Café`
  with a combining accent, and `U` with a zero-width space after it, each made a second company.
- **Losing `seal` and the journal's last commit gives a wrong answer.** `together` said `no` of a saved
  circle, and `check` said `ok`. With `seal` in place it was reported.
- **The version from before sizes gives a sold stake's size to the next one.** An unsized stake showed
  as 60%. `check` reports it, and `stakes` doesn't. The owner has accepted this.
- **Two slow cases, also accepted.** 1,000 sales that each divide a group of 100,000 took 4.7 s, and
  40,000 names chosen to share a bucket took 4.6 s to add.

### Tried, and found right

- 2,400 random lists with `--skip-bad`, odd names, both line ends and caches down to one page. The
  complaints, summaries, reports and thresholds matched a separate model.
- Eleven lists of 500,000 purchases, as random graphs, trees and chains in awkward orders. None took
  over 3 s.
- `journal` and `seal` cut and changed at every byte, and `pages` at 300. Each gave damage or the right
  answer. 60 kills around a large fusion each left all of it or none.
- 80 purchases of 3% at once, of which just 33 succeeded. A list that hit the limit on a file's size
  saved nothing.
- Sizes that could overflow, a 20 MB name, a cut-off list, options in each position, a store through a
  link, a store inside another, and `stakes` piped into `apply` on the same store.

### What's called proved

In a scratch copy, these four slips together passed `stet prove`. The program has none of them, and
those parts are only tested, which README.md has to say.

- `apply --skip-bad` stops, with no line number, at a purchase that goes over 100%.
- The `buy` command swaps the owner and the company.
- Opening a store reports damage when `seal` names its last commit.
- Reports ignore the places that were recovered from the journal.
