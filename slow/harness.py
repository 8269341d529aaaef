"""Starts the built server, calls it, and keeps the slowest time under each label.
The scripts beside this one take the arguments PROGRAM [PORT].
"""
import json
import os
import subprocess
import sys
import time
import urllib.error
import urllib.request

PROGRAM = sys.argv[1]
PORT = sys.argv[2] if len(sys.argv) > 2 else "8099"
ADMIN = {"name": "root", "password": "a long password"}
token = ""
slowest = {}


def call(label, method, path, body=None, status=200):
    request = urllib.request.Request(f"http://127.0.0.1:{PORT}{path}", method=method)
    if token:
        request.add_header("authorization", f"Bearer {token}")
    if body is not None:
        request.add_header("content-type", "application/json")
        request.data = json.dumps(body).encode()
    began = time.monotonic()
    try:
        reply = urllib.request.urlopen(request, timeout=150)
    except urllib.error.HTTPError as refusal:
        reply = refusal
    text = reply.read()
    slowest[label] = max(slowest.get(label, 0), time.monotonic() - began)
    assert reply.status == status, (label, reply.status, text[:300])
    return json.loads(text) if text else None


def start(data):
    settings = {"PORT": PORT, "DATA": data, "ADMIN_NAME": ADMIN["name"], "ADMIN_PASSWORD": ADMIN["password"]}
    began = time.monotonic()
    server = subprocess.Popen([PROGRAM], env=os.environ | settings, stdout=subprocess.PIPE)
    assert server.stdout.readline(), "the server didn't start"
    slowest["start"] = time.monotonic() - began
    return server


def log_in():
    global token
    token = call("log in", "POST", "/login", ADMIN)["token"]


def print_times():
    for label, seconds in slowest.items():
        print(f"{label:20}{seconds:6.2f} s")
