#!/usr/bin/env python3
# Runs a large chain's year through the built program, $PROGRAM, and checks the printed figures.
import datetime, os, random, resource, subprocess, sys

SHOPS = int(sys.argv[1]) if len(sys.argv) > 1 else 20
TAGGED = float(sys.argv[2]) if len(sys.argv) > 2 else 0.6
DEPARTMENTS = "CLOTHES SHOES BOOKS MUSIC TOYS HOMEWARE FURNITURE OTHER".split()
PRICES = [50, 100, 150, 200, 250, 300, 400, 500, 800, 1200, 2500]
rng = random.Random(1)


def item():
    donor = rng.randint(1, 1000 * SHOPS) if rng.random() < TAGGED else 0
    return donor, rng.choice(PRICES), rng.choice(DEPARTMENTS)


def keys(donor, price, department):
    return f"{donor} TAG {price} {department} " if donor else f"{price} {department} "


def basket(place, sold, receipts):
    """Returns a basket's keys and its takings in pence."""
    if sold and rng.random() < 0.025:
        at = rng.randrange(max(len(sold) - 10_000, 0), len(sold))
        (donor, price, department), sale, number = sold.pop(at)
        receipts.append((f"{place} from {sale} item {number}\n", donor))
        return "REFUND " + keys(rng.choice([donor, 0]), price, department), -price

    items = [item() for _ in range(rng.randint(1, 4))]
    numbered = list(enumerate(items, 1))
    text, due = "".join(keys(*each) for each in items), sum(each[1] for each in items)
    if rng.random() < 0.1:
        mistake = item()
        text = f"{keys(*mistake)}{text}VOID {keys(*mistake)}"
        numbered = list(enumerate([mistake] + items, 1))
        numbered.remove(max(each for each in numbered if each[1] == mistake))
    sold += [(goods, place, number) for number, goods in numbered]
    if rng.random() < 0.1:
        text, due = f"BUNDLE {text}500 BUNDLE ", min(due, 500)
    if rng.random() < 0.05:
        text, due = text + "25 DISCOUNT ", due - 25
    return text, due


def run(*arguments):
    """Returns the lines that it printed, and the processor time that it took."""
    before = resource.getrusage(resource.RUSAGE_CHILDREN)
    output = subprocess.check_output([os.environ["PROGRAM"], *arguments], text=True)
    after = resource.getrusage(resource.RUSAGE_CHILDREN)
    seconds = after.ru_utime + after.ru_stime - before.ru_utime - before.ru_stime
    print(f"{' '.join(arguments)}: {seconds:.1f} s")
    return output.splitlines(), seconds


def total(lines, label):
    """Adds up the last figure on each line that starts with the label, in pence."""
    return sum(int(line.split()[-1].replace(".", "")) for line in lines if line.startswith(label))


def by_donor(lines):
    """Adds up each donor's totals, in pence."""
    totals = {}
    for line in lines:
        if line.startswith("Statement for donor"):
            donor = line.split()[3]
        elif line.startswith("  Total"):
            totals[donor] = totals.get(donor, 0) + total([line], "  Total")
    return totals


takings, sold, receipts = 0, [], []
with open("year.keys", "w") as script:
    for day in range(365):
        date = datetime.date(2026, 1, 1) + datetime.timedelta(day)
        for shop in range(SHOPS):
            script.write(f"DAY {date} SHOP {shop} TILL 1\n")
            for number in range(1, 61):
                text, due = basket(f"{date} shop {shop} till 1 basket {number}", sold, receipts)
                script.write(text + "TOTAL\n")
                takings += due

run("record", "year.keys", "--out", "year.tj")
days, _ = run("takings", "year.tj")
assert total(days, "Total") == takings
assert total(run("baskets", "year.tj")[0], "  Takings") == takings

shown = rng.sample(receipts, 500 * SHOPS)
with open("year.receipts", "w") as file:
    file.writelines(line for line, _ in shown)

plain, plain_seconds = run("statements", "year.tj")
settled, settled_seconds = run("statements", "year.tj", "--receipts", "year.receipts")
parts = []
for period, first, last in [
    ("--to 2026-04-05", "2026-01-01", "2026-04-05"),
    ("--from 2026-04-06 --to 2026-09-30", "2026-04-06", "2026-09-30"),
    ("--from 2026-10-01", "2026-10-01", "2026-12-31"),
]:
    lines, _ = run("statements", "year.tj", "--receipts", "year.receipts", *period.split())
    parts.append((lines, total([day for day in days if first <= day[:10] <= last], "2026")))

for lines, taken in [(plain, takings), (settled, takings), *parts]:
    assert total(lines, "  Net takings") == taken
    assert total(lines, "  Total") == total(lines, "  Donors")
    assert total(lines, "  Total") + total(lines, "    ") == taken
    assert total(lines, "    ") == total(lines, "  Unattributed")

assert by_donor(line for lines, _ in parts for line in lines) == by_donor(settled)
assert sum(line.endswith("by receipt") for line in settled) == sum(donor > 0 for _, donor in shown)
assert settled_seconds < 2 * plain_seconds + 0.1
