# The model needs only the standard library.
# files: src/demand_curve.py
