#!/usr/bin/env python3
"""Runs the built program, $PROGRAM, on large registers, and compares it with a plain search.

The time limits leave room for a slow machine, and none for quadratic time.
"""
import collections
import random
import time

from circles import attempt, run, start, trades


def plain_groups(stakes):
    """Kosaraju's algorithm, from scratch."""
    holdings, owners = collections.defaultdict(list), collections.defaultdict(list)
    for owner, company in stakes:
        holdings[owner].append(company)
        owners[company].append(owner)

    finished, seen = [], set()
    path = [(None, iter(list(holdings)))]
    while path:
        company = next((each for each in path[-1][1] if each not in seen), None)
        if company is None:
            finished.append(path.pop()[0])
        else:
            seen.add(company)
            path.append((company, iter(holdings[company])))

    groups = []
    for root in reversed(finished):
        if root in seen:
            seen.remove(root)
            group = [root]
            for member in group:
                group.extend(owner for owner in owners[member] if owner in seen)
                seen.difference_update(owners[member])
            groups.append(sorted(group))
    return groups


def compare(store, stakes):
    groups = plain_groups(stakes)
    title = {member: group[0] for group in groups for member in group}
    counts = collections.Counter((title[a], title[b]) for a, b in stakes if title[a] != title[b])
    assert run("list", store).splitlines() == sorted("\t".join(g) for g in groups if len(g) > 1)
    assert run("counts", store).splitlines() == sorted(
        f"{source}\t{target}\t{count}" for (source, target), count in counts.items()
    )
    assert run("check", store) == "ok\n"


def random_register():
    """Grows past the point where one giant group forms, and then sells, with a small cache."""
    rng = random.Random(1)
    names = [f"Firm {number}" for number in range(50_000)]
    stakes = list(dict.fromkeys((rng.choice(names), rng.choice(names)) for _ in range(100_000)))
    run("init", "random")
    held = 0
    for goal in [45_000, 55_000, len(stakes)]:
        run("--cache-pages", "1000", "apply", "random", lines=trades("buy", stakes[held:goal]))
        held = goal
        compare("random", stakes[:held])

    run("--cache-pages", "1000", "apply", "random", lines=trades("sell", stakes[:300]))
    compare("random", stakes[300:])


def long_list():
    """Pipes in a list that takes many reads, first cut off and then whole."""
    pairs = [(f"a{at}", f"b{at}") for at in range(60_000)]
    returning = trades("buy", ((b, a) for a, b in pairs[:50_000]))
    lines = trades("buy", pairs) + ["\n"] + returning + ["\r\n"] + trades("sell", pairs[10_000:])
    run("init", "long")
    problem = "it has no line end, so the input may have been cut off"
    cut = attempt("apply", "long", lines=[*lines[:-1], lines[-1][:-1]])
    assert cut == (1, "", f"circles: line {len(lines)}: {problem}\n")
    assert run("stats", "long") == "companies\t0\nstakes\t0\ngroups\t0\nlinks\t0\n"

    summary = run("apply", "long", lines=lines)
    assert summary == "110,000 bought, 50,000 sold, 50,000 fusions, 40,000 divisions\n"


def many_owners():
    """Gives one company 100,000 owners, whose stakes come to exactly 100%."""
    owners = sorted(f"Holder {number}" for number in range(100_000))
    run("init", "owners")
    run("apply", "owners", lines=[f"buy\t{owner}\tBolt\t0.001\n" for owner in owners], within=20)
    assert run("owners", "owners", "Bolt").splitlines() == [f"{owner}\t0.001" for owner in owners]
    over = attempt("buy", "owners", "Gale", "Bolt", "0.0001")
    assert over == (1, "", "circles: the stakes in Bolt would total 100.0001%\n")
    assert run("check", "owners") == "ok\n"


def bad_lines():
    """Lists 500,000 purchases of which one in six goes over 100%, and then as many that all do."""
    count, over = 500_000, "would total 100.02%"
    lines = [f"buy\to{at}\tc{at // 6}\t16.67\n" for at in range(count)]
    skipped = range(5, count, 6)
    run("init", "bad")
    assert run("apply", "bad", "--skip-bad", lines=lines, within=60).splitlines() == [
        *(f"line {at + 1}: the stakes in c{at // 6} {over}" for at in skipped),
        "416,667 bought, 0 sold, 0 fusions, 0 divisions, 83,333 skipped",
    ]
    totals = "companies\t500001\nstakes\t416667\ngroups\t500001\nlinks\t416667\n"
    assert run("stats", "bad") == totals

    with open("bad.tsv", "w") as file:
        file.writelines(f"buy\tn{at}\tc{at // 7}\t16.67\n" for at in range(count))
    assert run("apply", "--skip-bad", "bad", "bad.tsv", within=30).splitlines() == [
        *(f"line {at + 1}: the stakes in c{at // 7} {over}" for at in range(count)),
        "0 bought, 0 sold, 0 fusions, 0 divisions, 500,000 skipped",
    ]
    assert run("stats", "bad") == totals
    assert run("check", "bad") == "ok\n"


def thresholds():
    """Tiny stakes join 500,000 companies in one group, and a fund outside it holds part of each."""
    rng, count = random.Random(2), 500_000
    sizes = {(f"c{at}", f"c{(at + 1) % count}"): "0.01" for at in range(count)}
    for at in range(count):
        for _ in range(2):
            owner = (at + rng.randrange(-4, 5)) % count
            sizes[f"c{owner}", f"c{at}"] = rng.choice(["24.9999", "25", "40", None])
    sizes.update({("Fund", "Bank"): "50", ("Bank", "Fund"): "25"})
    sizes.update({("Fund", f"c{at}"): "1" for at in range(count)})
    lines = ["\t".join(filter(None, ["buy", *stake, size])) + "\n" for stake, size in sizes.items()]
    run("init", "sized")
    run("apply", "sized", lines=lines)

    groups = plain_groups(pair for pair, size in sizes.items() if not size or float(size) >= 25)
    listed = run("list", "sized", "--at-least", "25", within=30).splitlines()
    assert listed == sorted("\t".join(group) for group in groups if len(group) > 1)
    largest = max(groups, key=len)
    assert run("group", "sized", largest[0], "--at-least", "25").splitlines() == largest
    assert run("group", "sized", "Fund", "--at-least", "25", within=2) == "Bank\nFund\n"
    assert run("together", "sized", "c0", "Fund", "--at-least", "1", within=2) == "no\n"


def killed_regrouping():
    """Kills the program part of the way through dividing and fusing one huge ring."""
    size = 300_000
    whole = f"companies\t{size}\nstakes\t{size}\ngroups\t1\nlinks\t0\n"
    broken = f"companies\t{size}\nstakes\t{size - 1}\ngroups\t{size}\nlinks\t{size - 1}\n"
    run("init", "ring")
    run("apply", "ring", lines=trades("buy", ((at, (at + 1) % size) for at in range(size))))

    started = time.monotonic()
    assert run("sell", "ring", "0", "1") == f"divided one group into {size}\n"
    duration = time.monotonic() - started
    assert run("buy", "ring", "0", "1") == f"fused {size} groups into one\n"

    for fraction in [0.3, 0.9, 1.0, 1.5, 0.6, 1.1]:
        verb = "sell" if run("stats", "ring") == whole else "buy"
        with start("--cache-pages", "4000", verb, "ring", "0", "1") as process:
            time.sleep(duration * fraction)
            process.kill()
        assert run("stats", "ring") in (whole, broken)
        assert run("check", "ring") == "ok\n"


random_register()
long_list()
many_owners()
bad_lines()
thresholds()
killed_regrouping()
