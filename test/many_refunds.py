#!/usr/bin/env python3
# Checks that the built program, $PROGRAM, doesn't search all the sales for every refund.
import datetime, itertools, os, random, resource, subprocess

DAYS, TILLS, BASKETS = 100, 4, 100
rng = random.Random(1)

# Every combination of these is tried. An owner is drawn for the day's number.
OWNERS = {
    "no donors": lambda day: 0,
    "many donors": lambda day: rng.randint(1, 10_000),
    "donors only later": lambda day: rng.randint(1, 10_000) if day > DAYS // 2 else 0,
}
PRICES = {"one price": [500], "fifty prices": range(100, 2600, 50)}
DISCOUNTS = {"no discounts": [0], "some discounts": [0, 0, 0, 25, 50, 75], "all discounted": [50]}
EXTRAS = {"full refunds": 0, "part refunds": -11, "refunds above any price": 100_000}


def script(owner, prices, discounts, extra, receipts):
    """Yields about 60,000 sales and 10,000 refunds, each for `extra` pence above its price.

    Adds a line to `receipts` for each refund that can have one.
    """
    sold = []
    for day, till in itertools.product(range(DAYS), range(TILLS)):
        heading = f"{datetime.date(2026, 1, 1) + datetime.timedelta(day)} SHOP 1 TILL {till}"
        yield f"DAY {heading}\n"
        for basket in range(1, BASKETS + 1):
            place = f"{heading} BASKET {basket}"
            if sold and rng.random() < 0.25:
                donor, price, item = sold.pop()
                if extra <= 0:
                    receipts.append(f"{place} FROM {item}\n")
                yield f"REFUND {rng.choice([donor, 0])} TAG {price + extra} TOYS TOTAL\n"
            else:
                sold += [(owner(day), rng.choice(prices), f"{place} ITEM {n}") for n in (1, 2)]
                items = "".join(f"{donor} TAG {price} TOYS " for donor, price, _ in sold[-2:])
                yield f"{items}{rng.choice(discounts)} DISCOUNT TOTAL\n"


def run(*arguments):
    """Returns the processor time that it took, which a busy machine hardly changes."""
    before = resource.getrusage(resource.RUSAGE_CHILDREN)
    subprocess.check_call([os.environ["PROGRAM"], *arguments], stdout=subprocess.DEVNULL)
    after = resource.getrusage(resource.RUSAGE_CHILDREN)
    return after.ru_utime + after.ru_stime - before.ru_utime - before.ru_stime


def check(name, lines, receipts):
    with open("chain.keys", "w") as keys:
        keys.writelines(lines)
    run("record", "chain.keys", "--out", "chain.tj")

    # `baskets` reads and prints as much, but matches no refunds.
    plain, matching = run("baskets", "chain.tj"), run("statements", "chain.tj")
    assert matching < 5 * plain + 0.1, f"{name}: {matching:.2f} s, against {plain:.2f} s"

    with open("chain.receipts", "w") as file:
        file.writelines(receipts[::2])
    matching = run("statements", "chain.tj", "--receipts", "chain.receipts")
    assert matching < 5 * plain + 0.1, f"{name} by receipt: {matching:.2f} s, not {plain:.2f} s"
    os.remove("chain.tj")


for shape in itertools.product(OWNERS, PRICES, DISCOUNTS, EXTRAS):
    owners, prices, discounts, extra = shape
    receipts = []
    lines = script(OWNERS[owners], PRICES[prices], DISCOUNTS[discounts], EXTRAS[extra], receipts)
    check(shape, lines, receipts)

# The latest items go first, so each refund must get past those that have come back already.
COUNT = 100_000
SOLD, REFUNDED = "2026-01-01 SHOP 1 TILL 1", "2026-01-02 SHOP 1 TILL 1"
for rival in ["", "1 TAG 600 TOYS 1 DISCOUNT TOTAL\n"]:
    sales, refunds = "1 TAG 500 TOYS TOTAL\n" * COUNT, "REFUND 500 TOYS TOTAL\n" * COUNT
    lines = [f"DAY {SOLD}\n", rival, sales, f"DAY {REFUNDED}\n", refunds]
    check(f"all come back {rival}", lines, [])

# One line shares the largest refund among a huge basket of the dearest items.
basket = "1 TAG 9999999 TOYS\n" * COUNT
numbers = " ".join(map(str, rng.sample(range(1, COUNT + 1), COUNT)))
check(
    "one long line",
    [f"DAY {SOLD}\n", basket, f"TOTAL\nDAY {REFUNDED}\nREFUND 9999999 TOYS TOTAL\n"],
    [f"{REFUNDED} BASKET 1 FROM {SOLD} BASKET 1 ITEM {numbers}\n"],
)
