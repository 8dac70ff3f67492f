"""Fits an item's daily demand to its past sales, by Poisson regression:

    log(units a day) = level + price_effect * (price / usual price - 1) + age_effect / (1 + days left)

Demand is exponential in the price, and not a power of it, so that it stays finite at markdowns far
deeper than any in the history.

The fit is only evidence about the prices and ages in the history. Beyond those, age has no further
effect, and price has a limited one.
"""
import math
from dataclasses import dataclass

# What the two effects are taken to be where the history doesn't show them, as when an item has only
# had one price. They weigh about as much as a few days' sales, so real evidence soon outweighs them.
PRIOR_EFFECTS = (-1.5, 0.0)

# Beyond the history's prices, a cut of 10% of the usual price sells at most about 25% more.
STRONGEST_UNTRIED_PRICE_EFFECT = 1.5 * PRIOR_EFFECTS[0]

# How far a day's sales are taken to stray from the curve, until there are enough days to tell.
PRIOR_SWING = 0.3

TOLERANCE = 1e-7
MAX_STEPS = 200


@dataclass(frozen=True)
class DemandCurve:
    usual_price: float
    price_range: tuple[float, float]
    age_range: tuple[int, int]
    level: float
    effects: tuple[float, float]

    @staticmethod
    def fit(sales):
        """`sales` has (price, days left, units sold) for each day. Returns None if nothing was sold."""
        sold = [units for _, _, units in sales]
        if not any(sold):
            return None

        usual_price = math.fsum(price for price, _, _ in sales) / len(sales)
        price_range = _range([price for price, _, _ in sales])
        age_range = _range([days_left for _, days_left, _ in sales])
        points = [_features(price, usual_price, days_left) for price, days_left, _ in sales]

        dispersion = _dispersion(points, sold)
        effects = _fit_effects(points, sold, dispersion)

        # Dear days that sold more were busy for some other reason, such as a season, so they say
        # nothing useful about price.
        if effects[0] > 0:
            effects = _fit_effects(points, sold, dispersion, fit_price=False)

        return DemandCurve(usual_price, price_range, age_range, _level(points, sold, effects), effects)

    def units_sold(self, prices, days_left, remaining):
        """One day's sales at each price, to the nearest whole unit, from a stock of `remaining`."""
        known_age = _nearest(days_left, self.age_range)
        logs = (self._log_demand(price, known_age) for price in prices)

        # Demand beyond the stock makes no difference, and might not fit in a float.
        most = math.log(remaining + 1)
        return [min(round(math.exp(min(log, most))), remaining) for log in logs]

    def _log_demand(self, price, known_age):
        known_price = _nearest(price, self.price_range)
        fitted = self.level + _dot(self.effects, _features(known_price, self.usual_price, known_age))

        # Neither effect is above zero, so the greater is the weaker.
        untried_effect = max(self.effects[0], STRONGEST_UNTRIED_PRICE_EFFECT)
        return fitted + untried_effect * (price - known_price) / self.usual_price


def _range(values):
    return min(values), max(values)


def _nearest(value, within):
    low, high = within
    return low if value < low else high if value > high else value


def _features(price, usual_price, days_left):
    return price / usual_price - 1, 1 / (1 + days_left)


def _dot(a, b):
    return a[0] * b[0] + a[1] * b[1]


def _mean(points, shares):
    return tuple(math.fsum(share * point[i] for point, share in zip(points, shares)) for i in (0, 1))


def _shares(points, effects):
    """Returns each day's predicted share of all sales, and the log of the total at a level of 0."""
    logs = [_dot(effects, point) for point in points]
    top = max(logs)
    weights = [math.exp(log - top) for log in logs]
    total = math.fsum(weights)
    return [weight / total for weight in weights], top + math.log(total)


def _level(points, sold, effects):
    """The best level, which makes the predicted total equal the real one."""
    _, log_total = _shares(points, effects)
    return math.log(sum(sold)) - log_total


def _dispersion(points, sold):
    """How many units sold count as one piece of evidence.

    Poisson regression takes each sale to be independent, but weather and weekdays move a whole day's
    sales together. Unless that's allowed for, a busy item's ups and downs look like strong effects.
    """
    effects = _fit_effects(points, sold, dispersion=1)
    level = _level(points, sold, effects)
    deviance = 2 * math.fsum(
        units * (math.log(units) - level - _dot(effects, point))
        for point, units in zip(points, sold)
        if units
    )

    # The curve's three numbers can fit three days exactly, and the prior swing counts as one more day.
    spare_days = max(len(sold) - 3, 0)
    return max((deviance + PRIOR_SWING**2 * sum(sold) / len(sold)) / (spare_days + 1), 1)


def _fit_effects(points, sold, dispersion, fit_price=True):
    """Finds the likeliest effects by Newton's method. Without `fit_price`, price's stays at its prior.

    The best level follows from the effects, so only those are searched for. The prior makes the loss
    strictly convex, so it has exactly one minimum.
    """
    total = sum(sold)
    observed = _mean(points, [units / total for units in sold])
    weight = total / dispersion

    def loss(effects):
        _, log_total = _shares(points, effects)
        misfit = log_total - _dot(effects, observed)
        return weight * misfit + math.dist(effects, PRIOR_EFFECTS) ** 2 / 2

    def newton_step(effects):
        shares, _ = _shares(points, effects)
        mean = _mean(points, shares)
        gx, gy = (weight * (mean[i] - observed[i]) + effects[i] - PRIOR_EFFECTS[i] for i in (0, 1))
        xx, xy, yy = (
            weight * math.fsum(s * (p[i] - mean[i]) * (p[j] - mean[j]) for p, s in zip(points, shares))
            for i, j in ((0, 0), (0, 1), (1, 1))
        )
        if not fit_price:
            return 0.0, -gy / (yy + 1)

        # A covariance's determinant is never negative, though rounding can make it seem so.
        determinant = 1 + xx + yy + max(xx * yy - xy * xy, 0)
        return (xy * gy - (yy + 1) * gx) / determinant, (xy * gx - (xx + 1) * gy) / determinant

    effects = PRIOR_EFFECTS
    for _ in range(MAX_STEPS):
        step, before = newton_step(effects), loss(effects)
        while math.hypot(*step) >= TOLERANCE:
            moved = effects[0] + step[0], effects[1] + step[1]
            if loss(moved) < before:
                break
            step = step[0] / 2, step[1] / 2
        else:
            return effects
        effects = moved
    raise ArithmeticError("the demand curve didn't converge")
