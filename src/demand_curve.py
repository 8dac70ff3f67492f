"""Fits an item's daily demand to its past sales, by Poisson regression:

    log(units a day) = level + price_effect * (price / usual price - 1) + age_effect / (1 + days left)

Demand is exponential in the price, and not a power of it, so that it stays finite at markdowns far
deeper than any in the history.

The fit is only evidence about the prices and ages in the history. Beyond those, age has no further
effect, and price has a limited one.
"""
import math
from dataclasses import dataclass
from operator import mul


# A fit makes one of these for each day of history, and freezing them would make that slower.
@dataclass(slots=True)
class Factors:
    """A number for price and one for age, such as their effects, or what those multiply on one day."""

    price: float
    age: float


# What the two effects are taken to be where the history doesn't show them, as when an item has only
# had one price. They weigh about as much as a few days' sales, so real evidence soon outweighs them.
PRIOR_EFFECTS = Factors(price=-1.5, age=0.0)

# Beyond the history's prices, a cut of 10% of the usual price sells at most about 25% more.
STRONGEST_UNTRIED_PRICE_EFFECT = 1.5 * PRIOR_EFFECTS.price

# How far a day's sales are taken to stray from the curve, until there are enough days to tell.
PRIOR_SWING = 0.3

TOLERANCE = 1e-7
MAX_STEPS = 200


@dataclass(frozen=True)
class DemandCurve:
    usual_price: float
    price_range: tuple[float, float]
    days_left_range: tuple[int, int]
    level: float
    effects: Factors

    @staticmethod
    def fit(sales):
        """`sales` has (price, days left, units sold) for each day. Returns None if nothing was sold."""
        sold = [units for _, _, units in sales]
        if not any(sold):
            return None

        usual_price = math.fsum(price for price, _, _ in sales) / len(sales)
        price_range = _range([price for price, _, _ in sales])
        days_left_range = _range([days_left for _, days_left, _ in sales])
        points = [
            Factors(_dearness(price, usual_price), _age(days_left))
            for price, days_left, _ in sales
        ]

        dispersion = _dispersion(points, sold)
        effects = _fit_effects(points, sold, dispersion)

        # Dear days that sold more were busy for some other reason, such as a season, so they say
        # nothing useful about price.
        if effects.price > 0:
            effects = _fit_effects(points, sold, dispersion, fit_price=False)

        level = _level(points, sold, effects)
        return DemandCurve(usual_price, price_range, days_left_range, level, effects)

    def units_sold(self, prices, days_left, remaining):
        """One day's sales at each price, to the nearest whole unit, from a stock of `remaining`."""
        known_days_left = _nearest(days_left, self.days_left_range)
        age_term = self.effects.age * _age(known_days_left)
        logs = (self._log_demand(price, age_term) for price in prices)

        # Demand beyond the stock makes no difference, and might not fit in a float.
        most = math.log(remaining + 1)
        return [min(round(math.exp(min(log, most))), remaining) for log in logs]

    def _log_demand(self, price, age_term):
        known_price = _nearest(price, self.price_range)
        price_term = self.effects.price * _dearness(known_price, self.usual_price)
        fitted = self.level + (price_term + age_term)

        # Neither effect is above zero, so the greater is the weaker.
        untried_effect = max(self.effects.price, STRONGEST_UNTRIED_PRICE_EFFECT)
        return fitted + untried_effect * (price - known_price) / self.usual_price


def _range(values):
    return min(values), max(values)


def _nearest(value, within):
    low, high = within
    return low if value < low else high if value > high else value


def _dearness(price, usual_price):
    return price / usual_price - 1


def _age(days_left):
    """Near 0 for fresh stock, and 1 on the sell-by date."""
    return 1 / (1 + days_left)


def _dot(a, b):
    return a.price * b.price + a.age * b.age


def _mean(points, shares):
    return Factors(
        price=math.fsum(share * point.price for point, share in zip(points, shares)),
        age=math.fsum(share * point.age for point, share in zip(points, shares)),
    )


def _shares(points, effects):
    """Returns each day's predicted share of all sales, and the log of the total at a level of 0."""
    # This is the fit's busiest loop, so it spells out _dot.
    logs = [effects.price * point.price + effects.age * point.age for point in points]
    top = max(logs)
    weights = [math.exp(log - top) for log in logs]
    total = math.fsum(weights)
    return [weight / total for weight in weights], top + math.log(total)


def _level(points, sold, effects):
    """The best level, which makes the predicted total equal the real one."""
    _, log_total = _shares(points, effects)
    return math.log(sum(sold)) - log_total


def _dispersion(points, sold):
    """How many units sold count as one piece of evidence.

    Poisson regression takes each sale to be independent, but weather and weekdays move a whole day's
    sales together. Unless that's allowed for, a busy item's ups and downs look like strong effects.
    """
    effects = _fit_effects(points, sold, dispersion=1)
    level = _level(points, sold, effects)
    deviance = 2 * math.fsum(
        units * (math.log(units) - level - _dot(effects, point))
        for point, units in zip(points, sold)
        if units
    )

    # The curve's three numbers can fit three days exactly, and the prior swing counts as one more day.
    spare_days = max(len(sold) - 3, 0)
    return max((deviance + PRIOR_SWING**2 * sum(sold) / len(sold)) / (spare_days + 1), 1)


def _fit_effects(points, sold, dispersion, fit_price=True):
    """Finds the likeliest effects by Newton's method. Without `fit_price`, price's stays at its prior.

    The best level follows from the effects, so only those are searched for. The prior makes the loss
    strictly convex, so it has exactly one minimum.
    """
    total = sum(sold)
    observed = _mean(points, [units / total for units in sold])
    weight = total / dispersion

    def loss(effects):
        _, log_total = _shares(points, effects)
        misfit = log_total - _dot(effects, observed)
        from_prior = math.hypot(effects.price - PRIOR_EFFECTS.price, effects.age - PRIOR_EFFECTS.age)
        return weight * misfit + from_prior**2 / 2

    def newton_step(effects):
        shares, _ = _shares(points, effects)
        mean = _mean(points, shares)
        slope = Factors(
            price=weight * (mean.price - observed.price) + effects.price - PRIOR_EFFECTS.price,
            age=weight * (mean.age - observed.age) + effects.age - PRIOR_EFFECTS.age,
        )

        def covariance(gaps, other_gaps):
            return weight * math.fsum(map(mul, map(mul, shares, gaps), other_gaps))

        price_gaps = [point.price - mean.price for point in points]
        age_gaps = [point.age - mean.age for point in points]
        price_variance = covariance(price_gaps, price_gaps)
        age_variance = covariance(age_gaps, age_gaps)
        joint = covariance(price_gaps, age_gaps)
        if not fit_price:
            return Factors(price=0.0, age=-slope.age / (age_variance + 1))

        # A covariance's determinant is never negative, though rounding can make it seem so.
        determinant = (
            1 + price_variance + age_variance + max(price_variance * age_variance - joint * joint, 0)
        )
        return Factors(
            price=(joint * slope.age - (age_variance + 1) * slope.price) / determinant,
            age=(joint * slope.price - (price_variance + 1) * slope.age) / determinant,
        )

    effects = PRIOR_EFFECTS
    for _ in range(MAX_STEPS):
        step, before = newton_step(effects), loss(effects)
        while math.hypot(step.price, step.age) >= TOLERANCE:
            moved = Factors(effects.price + step.price, effects.age + step.age)
            if loss(moved) < before:
                break
            step = Factors(step.price / 2, step.age / 2)
        else:
            return effects
        effects = moved
    raise ArithmeticError("the demand curve didn't converge")
