# Notes

## Open questions about the spec
- **When is a range bar full?** SPEC.md doesn't say whether the value that breaks the range belongs to the old bar or the new one. Here it starts the new one, so no bar is ever wider than its range, and no bars are made up to bridge a jump.
- **What of an observation that arrives late?** It's refused, since a finished bar never changes. A caller whose feed is out of order has to sort it first.
- **May a quantity be zero?** Yes, since a bid or a reading may have no size. It moves the open, high, low and close, and has no weight in the average. A negative quantity isn't allowed.

## Rules that must always hold
1. No quantity is lost or made up: the quantities in all bars, including the open one, equal the quantity received.
2. A finished volume bar holds exactly its target, even when one observation spans several bars.
3. An empty time bar is marked empty, and has no invented high or low.
4. A bar's open, high, low and close are the first, highest, lowest and last values that went into it, and its average is weighted by their quantities.
5. Time bars follow each other with no gap or overlap, and each observation is in the bar that covers its time.
6. Combining bars gives the bars that the same observations would have made at the coarser size.
7. An observation that's refused changes nothing.
