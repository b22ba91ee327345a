#!/usr/bin/env python3
"""Checks that the built server speaks only TLS, and won't start with unsafe settings."""
import json
import os
import shutil
import socket
import ssl
import subprocess
import sys

if not shutil.which("openssl"):
    with open(os.environ["SKIP_FILE"], "w") as file:
        file.write("it needs openssl to make a certificate")
    sys.exit()

ADDRESS = ("127.0.0.1", int(os.environ["PORT"]))
COMMAND = [os.environ["PROGRAM"], "--listen", "%s:%d" % ADDRESS]
TOKENS = {"BANK_TOKENS": "docs:the-token-of-the-bank", "PARTNER_TOKENS": "acme:the-token-of-acme"}
SETTINGS = {**TOKENS, "TLS_CERT": "cert.pem", "TLS_KEY": "key.pem"}
HELLO = b'{"op":"hello","side":"partner","partner":"acme","token":"the-token-of-acme"}\n'

subprocess.run(
    "openssl req -x509 -newkey ec -pkeyopt ec_paramgen_curve:P-256 -nodes -days 1 -subj /CN=localhost"
    " -addext subjectAltName=DNS:localhost -keyout key.pem -out cert.pem".split(),
    check=True,
    capture_output=True,
)

one_token_for_both_sides = {**SETTINGS, "BANK_TOKENS": "docs:the-token-of-acme"}
for unsafe in [TOKENS, one_token_for_both_sides]:
    assert subprocess.run(COMMAND, env={**os.environ, **unsafe}, timeout=30).returncode == 2

server = subprocess.Popen(COMMAND, env={**os.environ, **SETTINGS}, stdout=subprocess.PIPE)
try:
    assert server.stdout.readline().startswith(b"listening"), "the server didn't start"

    context = ssl.create_default_context(cafile="cert.pem")
    secure = context.wrap_socket(socket.create_connection(ADDRESS, 30), server_hostname="localhost")
    secure.sendall(HELLO)
    assert "ok" in json.loads(secure.makefile().readline())

    plain = socket.create_connection(ADDRESS, 30)
    plain.sendall(HELLO)
    try:
        assert b'{"ok"' not in plain.makefile("rb").read()
    except ConnectionResetError:
        pass  # The server may reset the connection before its TLS alert has been read.
finally:
    server.kill()
