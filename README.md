# bars
Folds weighted observations into open, high, low and close bars that end by time, count, volume or range.
