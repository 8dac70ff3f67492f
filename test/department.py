"""Makes up a department for the scripts to plan."""
import datetime
import math
import os
import random

TODAY = datetime.date(2027, 1, 7)
ENDINGS = (99, 49, 29)


def money(cents):
    return f"{cents // 100}.{cents % 100:02}"


def write(items, history_days, lots, max_quantity, max_days):
    """Writes the input files. Returns the command that plans them, and each lot by its id."""
    rng = random.Random(1)
    usual_prices = [rng.randrange(150, 1000) for _ in range(items)]
    with open("history.csv", "w") as file:
        print("item,price,days_left,sold", file=file)
        for item, usual in enumerate(usual_prices):
            rate = rng.uniform(0.3, 1.5) * max_quantity / max_days
            for _ in range(history_days):
                share = rng.choice((1, 1, 0.8, 0.6))
                sold = round(rate * math.exp(2 * (1 - share)) * rng.uniform(0.7, 1.3))
                print(f"item{item},{money(int(usual * share))},{rng.randrange(7)},{sold}", file=file)

    by_id = {}
    with open("lots.csv", "w") as file:
        print("lot,item,quantity,cost,salvage,price,sell_by", file=file)
        for number in range(lots):
            item = rng.randrange(items)
            price = usual_prices[item]
            quantity, salvage = rng.randint(1, max_quantity), rng.randrange(price // 2)
            sell_by = TODAY + datetime.timedelta(rng.randrange(max_days))
            by_id[f"L{number}"] = (quantity, salvage, price, sell_by)
            amounts = ",".join(map(money, (price // 2, salvage, price)))
            print(f"L{number},item{item},{quantity},{amounts},{sell_by}", file=file)

    command = [os.environ["PROGRAM"], "lots.csv", "--history", "history.csv"]
    return command + ["--endings", ",".join(map(str, ENDINGS)), "--today", str(TODAY)], by_id
