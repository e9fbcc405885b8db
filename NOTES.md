# Notes

## Open questions about the spec

None.

## Rules that must always hold

1. Two companies share a group exactly when each can be reached from the other through stakes. With
   `--at-least`, only the stakes that are that large or unsized count.
2. Every count between two groups equals the stakes that it stands for.
3. Selling a stake between different groups never regroups anything, and a sale inside a group
   reexamines only that group.
4. After a crash, a power cut or a disk failure, I see all of a change or none of it, and never
   half of a regrouping.
5. A change that I was told is saved stays saved in the store that it ran on, and harms no other,
   even if folders were renamed or links repointed meanwhile. One that was refused changes nothing.
   Nor does a line that was skipped, which doesn't even add a company.
6. A damaged file is reported, and never gives me a wrong answer.
7. A list that's cut off anywhere inside a line is refused, and changes nothing, even with
   `--skip-bad`.
8. When `apply` succeeds, each line that isn't empty was either carried out or reported as skipped,
   and never both. The store is as if I had made the trades that were carried out, in turn, and the
   summary counts exactly what they did. So a list with no bad line leaves the same companies, stakes
   and groups with `--skip-bad` as without it.
9. The sized stakes in a company never total more than 100%.
10. A stake's size is exactly what was bought less what was sold.
11. No purchase records a name that isn't in Unicode form NFC, or that has U+00A0, U+00AD, U+200B,
    U+2060 or U+FEFF. A stake that's already recorded under one can still be found and sold.
12. A report sees every change that was waiting when it started, unless that change failed.

## Other rules

- A size is written as digits, then perhaps a point and one to four digits. Zeros in front are
  allowed, as in `007`, but a fifth decimal isn't, even if it's 0. `--at-least` takes the same form.
- An owner holds one stake at most in a company. Buying with a size adds to a sized stake, and any
  other second purchase is refused. That refusal comes before the one for going over 100%.
- Unsized stakes take up none of a company's 100%, so one can be bought in a company that's fully
  owned. To give one a size, sell it and buy it again.
- A request that names an unknown company is refused, unless it's a purchase. So is selling a stake
  that isn't held, more than is held, or a size from an unsized stake. An unknown company is reported
  first, and then a stake that isn't held.
- Adding to a stake or selling part of it prints `no regrouping`, and counts as one bought or sold.
  `apply` judges each line in its turn, so a later sale doesn't excuse going over 100%.
- A company may hold a stake in itself. That changes no group and no count.
- A company that's in no circle is a group of one. It stays in the store after its last stake is
  sold.
- Names are compared and sorted byte by byte. A name is UTF-8, isn't empty, has no control
  characters, and doesn't begin or end with a space. Line separators and marks that change the
  direction of text count as control characters. On the command line, one that begins with a dash
  goes after `--`.
- `apply` ignores empty lines and a byte-order mark at the start. Input that's empty, or only that
  mark, makes no trades and succeeds. A CR alone isn't a line end.
- In a list, a malformed name is reported before one that rule 11 refuses, and that before a bad
  size. A name that's both, such as one that ends in a no-break space, counts as malformed there,
  though `buy` gives the complaint about NFC.
- With `--skip-bad`, a line is judged once, after the trades that were made before it, so skipping
  one can make a later one bad. The number skipped has commas, as in `3,483`, and a line's has none.
- `--skip-bad` prints the skipped lines only once the trades are saved. So a list that's cut off gets
  just that complaint, whatever its earlier lines hold. Damage, a full store or a failing disk isn't
  a bad line, and stops the whole list.
- Commands take turns in the order that they began to wait, for as long as that takes, so one that's
  suspended holds up those behind it. But reports run side by side, and they never write. An `apply`
  that's still reading its list isn't waiting yet, since the list may come from a report.
- A command uses the store that's at its path when it begins to wait, and follows that folder if it's
  moved. `apply` reads its whole list before that. If the folder is removed, a change exits with 2,
  or with 4 during the commit itself. The store's three files can't be symbolic links.
- If a command is killed during its commit, or exits with 4, a report may show a change that a power
  cut could still take back whole. The next `buy`, `sell` or `apply` makes it durable.
- A change that fails or is refused may leave spare pages in `pages`, until the next change frees
  them. If the disk filled up during the commit itself (exit code 4), that next change first needs
  room for a new copy of `journal`, so some space has to be freed by hand.
- Damage is reported and not repaired. A store that has lost `pages` or `journal` is damaged, but
  one that has lost only `seal` isn't.
- Rule 6 has one limit. A journal whose end is cut off or overwritten can look just like a crash, and
  only the file `seal` tells them apart. So the lost commits go unreported if `seal` has also been
  removed, damaged or put back to an older copy. The store then shows an earlier commit, if that
  one's pages are intact, and the next `buy`, `sell` or `apply` frees the later ones' pages. A store
  from an earlier version may have no `seal`, or a bad one, until its next change.
- Records are numbered with 32 bits, so a store holds about four billion of each kind, and 16 GB of
  names. `check` handles up to 2^30 companies, and as many stakes inside groups.
