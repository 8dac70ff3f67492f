"""The Python side of demand.stet."""
from collections import defaultdict

from demand_curve import DemandCurve
from stet import Forecast


class Model:
    """A demand curve for each item in the history.

    Fitting is the slow part, so a curve is fitted when it's first needed. A restart then doesn't
    refit the items that are done, and a crash in a fit happens in a forecast, which is retried.
    """

    def __init__(self, sales_by_item):
        self._sales_by_item = sales_by_item
        self._curves = {}

    @staticmethod
    def load(history):
        sales_by_item = defaultdict(list)
        for sale in history:
            sales_by_item[sale.item].append((float(sale.price), sale.days_left, sale.sold))
        return Model(dict(sales_by_item))

    def forecast(self, item, candidates, days_left, remaining):
        if item not in self._sales_by_item:
            return Forecast.no_history
        if item not in self._curves:
            self._curves[item] = DemandCurve.fit(self._sales_by_item[item])
        curve = self._curves[item]
        if curve is None:
            return Forecast.never_sold
        return Forecast.units(curve.units_sold(map(float, candidates), days_left, remaining))
