#!/usr/bin/env python3
# Runs each program in README.md, and compares what it prints with the text that's shown below it.

import pathlib
import re
import subprocess

readme = pathlib.Path("README.md").read_text()
examples = re.findall(r"```stet\n(.*?)```\n```text\n(.*?)```", readme, re.DOTALL)
assert 0 < len(examples) == readme.count("```stet"), "each program needs its output below it"

source = pathlib.Path("tmp/readme.stet")
source.parent.mkdir(exist_ok=True)
for program, shown in examples:
    # In a subfolder, `import bars` sees just what a user would, without a slow `stet add`.
    source.write_text(program.replace("import local/bars", "import bars"))
    printed = subprocess.check_output(["stet", "run", source], text=True)
    assert printed == shown, f"README.md shows:\n{shown}but its program prints:\n{printed}"
