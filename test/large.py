#!/usr/bin/env python3
"""Runs the built program, $PROGRAM, on large registers, and compares it with a plain search."""
import collections
import os
import random
import subprocess
import time

PROGRAM = os.environ["PROGRAM"]


def run(*arguments, lines=()):
    done = subprocess.run(
        [PROGRAM, *arguments], input="".join(lines), stdout=subprocess.PIPE, text=True, check=True
    )
    return done.stdout


def trades(verb, stakes):
    return [f"{verb}\t{owner}\t{company}\n" for owner, company in stakes]


def plain_groups(stakes):
    """Kosaraju's algorithm, from scratch."""
    holdings, owners = collections.defaultdict(list), collections.defaultdict(list)
    for owner, company in stakes:
        holdings[owner].append(company)
        owners[company].append(owner)

    finished, seen = [], set()
    path = [(None, iter(list(holdings)))]
    while path:
        company = next((each for each in path[-1][1] if each not in seen), None)
        if company is None:
            finished.append(path.pop()[0])
        else:
            seen.add(company)
            path.append((company, iter(holdings[company])))

    groups = []
    for start in reversed(finished):
        if start in seen:
            seen.remove(start)
            group = [start]
            for member in group:
                group.extend(owner for owner in owners[member] if owner in seen)
                seen.difference_update(owners[member])
            groups.append(sorted(group))
    return groups


def compare(store, stakes):
    groups = plain_groups(stakes)
    title = {member: group[0] for group in groups for member in group}
    counts = collections.Counter((title[a], title[b]) for a, b in stakes if title[a] != title[b])
    assert run("list", store).splitlines() == sorted("\t".join(g) for g in groups if len(g) > 1)
    assert run("counts", store).splitlines() == sorted(
        f"{source}\t{target}\t{count}" for (source, target), count in counts.items()
    )
    assert run("check", store) == "ok\n"


def random_register():
    """Grows past the point where one giant group forms, and then sells, with a small cache."""
    rng = random.Random(1)
    names = [f"Firm {number}" for number in range(50_000)]
    stakes = list(dict.fromkeys((rng.choice(names), rng.choice(names)) for _ in range(100_000)))
    run("init", "random")
    held = 0
    for goal in [45_000, 55_000, len(stakes)]:
        run("--cache-pages", "1000", "apply", "random", lines=trades("buy", stakes[held:goal]))
        held = goal
        compare("random", stakes[:held])

    run("--cache-pages", "1000", "apply", "random", lines=trades("sell", stakes[:300]))
    compare("random", stakes[300:])


def long_list():
    """Pipes in a list that takes many reads, first cut off and then whole."""
    pairs = [(f"a{at}", f"b{at}") for at in range(60_000)]
    returning = trades("buy", ((b, a) for a, b in pairs[:50_000]))
    lines = trades("buy", pairs) + ["\n"] + returning + ["\r\n"] + trades("sell", pairs[10_000:])
    run("init", "long")
    cut = subprocess.run(
        [PROGRAM, "apply", "long"], input="".join(lines)[:-1], capture_output=True, text=True
    )
    problem = "it has no line end, so the input may have been cut off"
    assert (cut.returncode, cut.stdout) == (1, "")
    assert cut.stderr == f"circles: line {len(lines)}: {problem}\n"
    assert run("stats", "long") == "companies\t0\nstakes\t0\ngroups\t0\nlinks\t0\n"

    summary = run("apply", "long", lines=lines)
    assert summary == "110,000 bought, 50,000 sold, 50,000 fusions, 40,000 divisions\n"


def killed_regrouping():
    """Kills the program part of the way through dividing and fusing one huge ring."""
    size = 300_000
    whole = f"companies\t{size}\nstakes\t{size}\ngroups\t1\nlinks\t0\n"
    broken = f"companies\t{size}\nstakes\t{size - 1}\ngroups\t{size}\nlinks\t{size - 1}\n"
    run("init", "ring")
    run("apply", "ring", lines=trades("buy", ((at, (at + 1) % size) for at in range(size))))

    started = time.monotonic()
    assert run("sell", "ring", "0", "1") == f"divided one group into {size}\n"
    duration = time.monotonic() - started
    assert run("buy", "ring", "0", "1") == f"fused {size} groups into one\n"

    for fraction in [0.3, 0.9, 1.0, 1.5, 0.6, 1.1]:
        verb = "sell" if run("stats", "ring") == whole else "buy"
        command = [PROGRAM, "--cache-pages", "4000", verb, "ring", "0", "1"]
        with subprocess.Popen(command, stdout=subprocess.DEVNULL) as process:
            time.sleep(duration * fraction)
            process.kill()
        assert run("stats", "ring") in (whole, broken)
        assert run("check", "ring") == "ok\n"


random_register()
long_list()
killed_regrouping()
