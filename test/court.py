"""Starts the built server and talks to it, for the scripts beside this file."""
import http.client
import json
import os
import subprocess
import threading
import time
from concurrent.futures import ThreadPoolExecutor

START = 1_577_836_800  # 2020-01-01
HOUR = 3_600

connections = threading.local()
tokens = {}


def start(data="data"):
    settings = {"ADMIN_NAME": "root", "ADMIN_PASSWORD": "root password", "DATA": data}
    if hasattr(connections, "own"):
        connections.own.close()
    server = subprocess.Popen(
        os.environ["PROGRAM"], env=os.environ | settings, stdout=subprocess.PIPE,
        stderr=open("server.log", "a"))
    assert server.stdout.readline(), "the server didn't start"
    return server


def encode(body):
    return json.dumps(body, separators=(",", ":")).encode()


def call(who, method, path, body=None):
    if not hasattr(connections, "own"):
        connections.own = http.client.HTTPConnection("127.0.0.1", os.environ["PORT"], timeout=120)
    headers = {"content-type": "application/json"}
    if who:
        headers["authorization"] = f"Bearer {tokens[who]}"
    connections.own.request(method, path, body and encode(body), headers)
    reply = connections.own.getresponse()
    text = reply.read()
    assert reply.status in (200, 201), (path, reply.status, text)
    return json.loads(text)


def report(path):
    began = time.monotonic()
    reply = call("auditor", "GET", path)
    print(f"{time.monotonic() - began:6.2f} s  {path}", flush=True)
    return reply


def for_each(values, action):
    with ThreadPoolExecutor(32) as pool:
        list(pool.map(action, values))
    connections.own.close()  # The server drops a connection that has been idle for long.


def at(second):
    return time.strftime("%Y-%m-%dT%H:%M:%SZ", time.gmtime(START + second))


def take_in(item, kind, second=0):
    body = {"id": item, "kind": kind, "description": "d" * 1_000, "room": "vault", "at": at(second)}
    call("ann", "POST", "/items", body)


def statement(second, kind, item, room, more):
    return {"type": kind, "item": item, "room": room, "at": at(second)} | more


def say(who, second, kind, item, room="vault", more={}):
    call(who, "POST", "/statements", statement(second, kind, item, room, more))


def correct(who, struck, replacement=None):
    body = {"statement": struck["id"], "reason": "r" * 2_000, "replacement": replacement}
    asked = call(who, "POST", "/corrections", body)
    return call("clerk", "POST", f"/corrections/{asked['id']}/approve")


def set_up():
    def sign_in(path, name):
        login = {"name": name, "password": f"{name} password"}
        tokens[name] = call(None, "POST", path, login)["token"]

    sign_in("/login", "root")
    roles = dict(ann="custodian", bo="custodian", di="custodian", clerk="clerk", auditor="auditor")
    for name, role in roles.items():
        sign_in("/join", name)
        call("root", "PUT", f"/people/{name}", {"roles": [role]})
    for room in ["vault", "lab", "annex"]:
        call("clerk", "POST", "/rooms", {"id": room, "description": room})
