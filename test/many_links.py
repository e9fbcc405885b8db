#!/usr/bin/env python3
"""Times the built program, $PROGRAM, on lists whose companies have very many owners or holdings.

The limits leave room for a slow machine, and none for going through them at every trade.
"""
from circles import run, trades


def circles_of_two():
    """A bank buys and sells stakes in its own owners, and then all is reversed."""
    for store, way in [("owned", 1), ("owning", -1)]:
        run("init", store)
        run("apply", store, lines=trades("buy", ((at, "Bank")[::way] for at in range(500_000))))
        pairs = [("Bank", at)[::way] for at in range(500)]
        lines = [line for pair in pairs for line in trades("buy", [pair]) + trades("sell", [pair])]
        summary = run("apply", store, lines=lines, within=3)
        assert summary == "500 bought, 500 sold, 500 fusions, 500 divisions\n"
        assert run("check", store) == "ok\n"


def banks_and_funds():
    """Banks with many owners buy into funds with many holdings, in several orders."""
    holders = [(f"Holder {bank}-{at}", f"Bank {bank}") for bank in range(400) for at in range(400)]
    firms = [(f"Fund {fund}", f"Firm {at}") for fund in range(400) for at in range(450)]
    funds = [(f"Bank {bank}", f"Fund {fund}") for bank in range(400) for fund in range(400)]
    by_date = [stake for at in range(400) for stake in holders[at::400] + firms[450 * at :][:450]]
    orders = [holders + firms + funds, holders + funds + firms, by_date + funds]
    for number, stakes in enumerate(orders):
        for way in [1, -1]:
            store = f"banks{number}{way}"
            run("init", store)
            lines = trades("buy", (stake[::way] for stake in stakes))
            summary = run("apply", store, lines=lines, within=12)
            assert summary == "500,000 bought, 0 sold, 0 fusions, 0 divisions\n"
            assert run("check", store) == "ok\n"


circles_of_two()
banks_and_funds()
