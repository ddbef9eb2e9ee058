#!/usr/bin/env python3
"""Runs README.md's examples, and checks that each prints what its comments say."""
import contextlib
import io
import os
import re

from support import PROJECT
from support.server import Server

with open(os.path.join(PROJECT, "README.md"), encoding="utf-8") as file:
    readme = file.read()

examples = re.findall(r"```python\n(.*?)```", readme, re.DOTALL)
assert len(examples) == 3
with Server("--array", re.search(r"--array (\S+)", readme)[1]) as server:
    for example in examples:
        with contextlib.redirect_stdout(io.StringIO()) as printed:
            exec(example.replace("7400", str(server.port)), {})
        assert printed.getvalue().splitlines() == re.findall(r"^print.*# (.*)", example, re.MULTILINE)
