#!/usr/bin/env python3
"""Runs README.md's example on an empty database, and checks that it prints what README.md shows."""
import json
import os
import re
import shutil
import subprocess
import sys
from pathlib import Path

from harness import ADMIN, servers

if not (shutil.which("curl") and shutil.which("jq")):
    Path(os.environ["SKIP_FILE"]).write_text("The example needs curl and jq.")
    sys.exit()

README = (Path(__file__).parent.parent / "README.md").read_text()


def blocks(language):
    return "".join(re.findall(rf"^```{language}\n(.*?)^```$", README, re.MULTILINE | re.DOTALL))


def values(lines):
    """Versions of jq differ in whether they keep a number's last zeros."""
    return [json.loads(line) for line in lines.splitlines()]


with servers(1) as [server]:
    commands = blocks("sh").replace("127.0.0.1:8080", server.url)
    settings = {**os.environ, "ADMIN_TOKEN": ADMIN}
    printed = subprocess.run(["bash", "-ec", commands], env=settings, check=True, stdout=subprocess.PIPE, text=True).stdout

print(printed)
assert printed and values(printed) == values(blocks("json"))
