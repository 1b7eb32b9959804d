#!/usr/bin/env python3
# Runs a large chain's year through the built program, $PROGRAM, and checks the printed figures.
import datetime, os, random, subprocess, sys, time

SHOPS = int(sys.argv[1]) if len(sys.argv) > 1 else 20
TAGGED = float(sys.argv[2]) if len(sys.argv) > 2 else 0.6
DEPARTMENTS = "CLOTHES SHOES BOOKS MUSIC TOYS HOMEWARE FURNITURE OTHER".split()
PRICES = [50, 100, 150, 200, 250, 300, 400, 500, 800, 1200, 2500]
rng = random.Random(1)


def item():
    donor = rng.randint(1, 1000 * SHOPS) if rng.random() < TAGGED else 0
    return donor, rng.choice(PRICES), rng.choice(DEPARTMENTS)


def keys(donor, price, department):
    return f"{donor} TAG {price} {department} " if donor else f"{price} {department} "


def basket(sold):
    """Returns a basket's keys and its takings in pence."""
    if sold and rng.random() < 0.02:
        donor, price, department = sold.pop(rng.randrange(max(len(sold) - 10_000, 0), len(sold)))
        return "REFUND " + keys(rng.choice([donor, 0]), price, department), -price

    items = [item() for _ in range(rng.randint(1, 4))]
    sold += items
    text, due = "".join(keys(*each) for each in items), sum(each[1] for each in items)
    if rng.random() < 0.1:
        mistake = keys(*item())
        text = f"{mistake}{text}VOID {mistake}"
    if rng.random() < 0.1:
        text, due = f"BUNDLE {text}500 BUNDLE ", min(due, 500)
    if rng.random() < 0.05:
        text, due = text + "25 DISCOUNT ", due - 25
    return text, due


def run(*arguments):
    start = time.monotonic()
    output = subprocess.check_output([os.environ["PROGRAM"], *arguments], text=True)
    print(f"{arguments[0]}: {time.monotonic() - start:.1f} s")
    return output.splitlines()


def total(lines, label):
    """Adds up the last figure on each line that starts with the label, in pence."""
    return sum(int(line.split()[-1].replace(".", "")) for line in lines if line.startswith(label))


takings, sold = 0, []
with open("year.keys", "w") as script:
    for day in range(365):
        date = datetime.date(2026, 1, 1) + datetime.timedelta(day)
        for shop in range(SHOPS):
            script.write(f"DAY {date} SHOP {shop} TILL 1\n")
            for _ in range(60):
                text, due = basket(sold)
                script.write(text + "TOTAL\n")
                takings += due

run("record", "year.keys", "--out", "year.tj")
assert total(run("takings", "year.tj"), "Total") == takings
assert total(run("baskets", "year.tj"), "  Takings") == takings

lines = run("statements", "year.tj")
assert total(lines, "  Net takings") == takings
assert total(lines, "  Total") == total(lines, "  Donors")
assert total(lines, "  Total") + total(lines, "    ") == takings
assert total(lines, "    ") == total(lines, "  Unattributed")
