# Reviews

The four bugs below have since been mended, and purchases now refuse the look-alike names that the
first review gives. README.md says what's still slow.

## 2027-01-09, at 004a8d9

Two bugs. Neither is in the groups, counts, sizes or skipping.

### 1. Replacing a store's folder during a change loses a saved trade, or damages the new store

**A saved purchase is lost, with no warning.** Restore a backup by renaming it while one command is
running and another is waiting:

    awk 'BEGIN { for (i = 0; i < 1000000; i++) printf "buy\tA%d\tB%d\n", i, i }' > good
    (cat good; echo bad) > bad
    circles init s; circles buy s A B; cp -a s backup
    circles apply s bad & sleep 0.7      # still running, and refused at its last line
    circles buy s W1 W2 & sleep 0.3      # waits for it
    mv s s.old; mv backup s
    circles apply s good; wait
    circles group s W1; circles group s.old W1; circles check s

- Right: the purchase is in one of the two stores, or `buy` fails. Rule 5 says that a change which I
  was told is saved stays saved.
- Seen, in five runs of five: `buy` printed `no regrouping` and exited with 0. Both stores then said
  `no company is named W1`, and `check` said `ok`.

**A sound store is left damaged.** This takes just one command:

    circles init s; circles buy s A B; cp -a s backup
    circles apply s good & sleep 1       # still running
    mv s s.old; mv backup s
    circles stats s; wait; circles stats s

- Right: the restored store still opens, with all of the list or none (rule 4). Its three files were
  restored together, as NOTES.md asks.
- Seen: the first `stats` was right. `apply` exited with 0, and its trades were in `s.old`. After that,
  `stats` and `buy` on `s` exited with 3: `the store is damaged: the journal has lost commit 2`.
  Pointing a link `s` at another store during an `apply` (`ln -sfn b s`) damaged that store likewise.

### 2. A circle of two takes minutes if one of them has many owners

    circles init s
    awk 'BEGIN { for (i = 0; i < 500000; i++) printf "buy\tHolder %d\tBank\t0.0001\n", i }' |
      circles apply s
    awk 'BEGIN { for (i = 0; i < 500; i++)
      printf "buy\tBank\tHolder %d\t1\nsell\tBank\tHolder %d\n", i, i }' | circles apply s

- Right: seconds at most. A bank buys and sells stakes in its own shareholders, and no group ever has
  more than two members. README.md and NOTES.md say that a sale takes time in proportion to the size
  of its group, and warn only of large groups.
- Seen: the 1,000 trades took 213 s, or 34 s with 100,000 owners. The answers were right. One such
  `buy` or `sell` took 0.44 s, against the usual 10 ms. With every stake reversed, so that a fund
  holds 500,000 companies, the 1,000 trades took 2 s.

### Known gaps, for the owner to decide

Each is as README.md or NOTES.md says, and could still hurt a user.

- **Running a list again buys its sized stakes again.** With `--skip-bad` and output to a full disk,
  the exit code is 5 and the skipped lines are lost. Running it again to see them took `E F 1` to 2%,
  while its unsized line was skipped as already held. Running a whole list again after mending its
  bad lines would do the same. Should README.md warn of that?
- **Names that look alike are different companies,** so a circle is missed without warning. `Café`
  with a combining accent, and `U` with a zero-width space after it, each made a second company.
- **Losing `seal` and the journal's last commit gives a wrong answer.** `together` said `no` of a saved
  circle, and `check` said `ok`. With `seal` in place it was reported.
- **The version from before sizes gives a sold stake's size to the next one.** An unsized stake showed
  as 60%. `check` reports it, and `stakes` doesn't. The owner has accepted this.
- **Two slow cases, also accepted.** 1,000 sales that each divide a group of 100,000 took 4.7 s, and
  40,000 names chosen to share a bucket took 4.6 s to add.

### Tried, and found right

- 2,400 random lists with `--skip-bad`, odd names, both line ends and caches down to one page. The
  complaints, summaries, reports and thresholds matched a separate model.
- Eleven lists of 500,000 purchases, as random graphs, trees and chains in awkward orders. None took
  over 3 s.
- `journal` and `seal` cut and changed at every byte, and `pages` at 300. Each gave damage or the right
  answer. 60 kills around a large fusion each left all of it or none.
- 80 purchases of 3% at once, of which just 33 succeeded. A list that hit the limit on a file's size
  saved nothing.
- Sizes that could overflow, a 20 MB name, a cut-off list, options in each position, a store through a
  link, a store inside another, and `stakes` piped into `apply` on the same store.

### What's called proved

In a scratch copy, these four slips together passed `stet prove`. The program has none of them, and
those parts are only tested, which README.md has to say.

- `apply --skip-bad` stops, with no line number, at a purchase that goes over 100%.
- The `buy` command swaps the owner and the company.
- Opening a store reports damage when `seal` names its last commit.
- Reports ignore the places that were recovered from the journal.

## 2027-01-09, a second look, at d0f7a01

Two more bugs, and neither loses data. The code hasn't changed since the review above, so its bugs and
gaps still stand.

### 1. A list of purchases with no circle in it can take minutes

Banks have shareholders, funds hold firms, and each bank holds a stake in each fund:

    lines() {
      awk -v n=$1 -v m=$2 -v f="buy\t$3\n" \
        'BEGIN { for (a = 0; a < n; a++) for (b = 0; b < m; b++) printf f, a, b, a }'
    }
    lines 400 400 'Holder %d-%d\tBank %d' > holders
    lines 400 450 'Fund %d\tFirm %d' > firms
    lines 400 400 'Bank %d\tFund %d' > funds
    circles init s; cat holders firms funds | circles apply s --skip-bad
    circles init t; cat holders funds firms | circles apply t --skip-bad

- Right: seconds, in either order. The ticket asks that of 500,000 purchases, and README.md gives about
  100,000 a second. It and NOTES.md warn of slow sales and large groups, and here there are none.
- Seen: those 500,000 purchases took 20 s into `s`, and 0.6 s into `t`. With 900 and 950 in place of
  400 and 450, there are 2.5 million, a size that README.md quotes. Without `--skip-bad`, and on a
  busier machine, those took **263 s against 5 s**. Both orders left the same stakes, and passed `check`.
- Also slow with no circle: a bank with 250,000 owners and a fund with 250,000 holdings took turns to
  buy and sell a stake in each other. Those 1,000 trades took 17 s.

Those cases have widely owned companies buying stakes in ones with many holdings. Ten other lists,
also without circles and named below, took 4 s at most.

### 2. A later report overtakes a waiting change, if another command is waiting too

    awk 'BEGIN { for (i = 0; i < 1000000; i++) printf "buy\tA%d\tB%d\n", i, i }' > long
    circles init s; circles buy s X Y
    circles apply s long & sleep 0.4     # still running
    circles stats s & sleep 0.2          # waits
    circles buy s Y X & sleep 0.2        # waits, and will close a circle
    circles together s X Y; wait

- Right: `yes`. NOTES.md says that a change waits for the commands that are using its store, "and
  reports that start meanwhile wait for it". README.md lists that as tested.
- Seen: `no` in five runs of five, which is the answer from before the purchase. Without the `stats`
  line it was `yes` in all five. With `circles buy s P Q` in its place, it was `no` in six runs of ten.

### More gaps, for the owner to decide

- **A command that has waited 10 s advises ending the one that it's waiting for.** It prints `waiting for
  the lock on s: end the run that has it`, though that may be a healthy `apply`, whose work would then be
  thrown away. The words are the library's. Left alone, the command carried on and succeeded.
- **A backup made of hard links (`cp -al`) isn't a backup.** Later purchases in the store showed up in
  it. Should NOTES.md say to copy the files?

### Tried, and found right

- 1,754 runs of the built `apply`, `init` and `stakes`, with an I/O error, a full disk, an interruption
  or SIGTERM injected by `strace` at each file operation in turn. The stores were sound, torn or without
  `seal`. Each was left with all of the change or none, and took the next one. `apply`'s exit code always
  agreed. An `init` that exits with 2 may still have made its empty store.
- Three stores that grew and shrank over 1,000 commits each, with 270,000 lines in all, names longer than
  a page and changing cache sizes. The skipped lines, stakes, groups, counts and a threshold matched a
  separate model.
- 500,000 purchases as a random hierarchy, a local one, a dense one, a grid, three depths of layers, and
  a register with hubs in three orders. A list of 374,250 that was built to be slow took 37 s.
- Ten million random purchases, which make a store of 1 GB. They took 128 s with a cache that held it,
  and passed `check`. With the default cache they took 422 s, and gave the same summary.
- Input that paused for 130 s inside a line, and output and a lock that were held up as long. Closed
  standard streams, a named pipe, UTF-16, and two lists with byte-order marks joined together.
- Store paths with `..`, links, line ends and bytes that aren't UTF-8. Names that look like options.
  `init` in a folder with someone else's `journal` or `pages`, which it refuses. The files' owners and
  modes, which a change keeps. A store whose own files are links out of its folder is refused, with 2.

Not tried: real power cuts, a network disk, and running as a second user.
