#!/usr/bin/env python3
"""Runs README.md's example on the built server, and expects exactly the replies that it shows."""
import os
import pathlib
import re
import subprocess

readme = (pathlib.Path(__file__).resolve().parent.parent / "README.md").read_text()
readme = readme.replace("7400", os.environ["PORT"])

start = re.search(r"```sh\nstet build\n(.*?)```", readme, re.S)[1]
client = re.search(r"```bash\n(session\(\).*?)```", readme, re.S)[1]
sessions = re.findall(r"```bash\n(session <<.*?)```\n\n```json\n(.*?)```", readme, re.S)
assert '"status":"agreed"' in sessions[-1][1]

server = subprocess.Popen(["sh", "-c", start.replace("tmp/main", 'exec "$PROGRAM"')], stdout=subprocess.PIPE)
try:
    assert server.stdout.readline().startswith(b"listening"), "the server didn't start"
    for commands, shown in sessions:
        replies = subprocess.check_output(["bash", "-c", client + commands], text=True, timeout=60)
        assert replies == shown, replies
finally:
    server.kill()
