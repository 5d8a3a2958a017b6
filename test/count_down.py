#!/usr/bin/env python3
# Asking how many bars are left, before each of 3,900,000, takes at most 2 s in a built program.

import subprocess

subprocess.check_call(["stet", "build", "bench/count_down.stet", "-o", "tmp/count_down"])
printed = subprocess.check_output(["tmp/count_down"], text=True, timeout=2)
assert printed == "0 bars, and then 3900000\n0 miscounts, size 0, 0 unread\n", printed
