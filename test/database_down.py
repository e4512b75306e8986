#!/usr/bin/env python3
"""Runs the built server through a relay to its database, and watches /healthz as that's cut."""
import contextlib
import os
import secrets
import select
import socket
import subprocess
import threading
import time
import urllib.error
import urllib.parse
import urllib.request

TOKEN = secrets.token_hex(16)
DATABASE = urllib.parse.urlsplit(os.environ["DATABASE_URL"])
RELAY_PORT = int(os.environ["PORT"]) + 1


class Relay:
    def __init__(self):
        self.clients = set()
        self.listen()

    def listen(self):
        self.listener = socket.create_server(("127.0.0.1", RELAY_PORT))
        threading.Thread(target=self.accept, args=[self.listener], daemon=True).start()

    def refuse_connections(self):
        self.listener.shutdown(socket.SHUT_RDWR)
        self.listener.close()

    def end_connections(self):
        for client in list(self.clients):
            with contextlib.suppress(OSError):  # It may have just closed.
                client.shutdown(socket.SHUT_RDWR)

    def accept(self, listener):
        while True:
            try:
                client, _ = listener.accept()
            except OSError:
                return
            self.clients.add(client)
            threading.Thread(target=self.carry, args=[client], daemon=True).start()

    def carry(self, client):
        with client, socket.create_connection((DATABASE.hostname, DATABASE.port)) as database:
            try:
                while True:
                    source = select.select([client, database], [], [])[0][0]
                    data = source.recv(65536)
                    if not data:
                        return
                    (database if source is client else client).sendall(data)
            except ConnectionError:
                pass
            finally:
                self.clients.remove(client)


def status_of(path, headers={}):
    try:
        request = urllib.request.Request(os.environ["URL"] + path, headers=headers)
        return urllib.request.urlopen(request, timeout=10).status
    except urllib.error.HTTPError as refusal:
        return refusal.code
    except OSError:
        return None


def expect_health(status, seconds=5):
    began = time.monotonic()
    while status_of("/healthz") != status and time.monotonic() - began <= seconds:
        time.sleep(0.1)
    took = time.monotonic() - began
    print(f"{status} after {took:.2f} s")
    assert took <= seconds

    # Each core reuses its last answer for 250 ms, so a single reply may be an old one.
    time.sleep(0.3)
    assert [status_of("/healthz") for _ in range(20)] == [status] * 20


def expect_recovery():
    relay.listen()
    expect_health(200)
    assert status_of("/warnings", {"Authorization": f"Bearer {TOKEN}"}) == 200


relay = Relay()
login = DATABASE.netloc.rpartition("@")[0]
url = DATABASE._replace(netloc=f"{login}@127.0.0.1:{RELAY_PORT}").geturl()
server = subprocess.Popen([os.environ["PROGRAM"]],
                          env={**os.environ, "ADMIN_TOKEN": TOKEN, "DATABASE_URL": url})
try:
    expect_health(200, seconds=30)

    # The database is stopped.
    relay.refuse_connections()
    relay.end_connections()
    expect_health(503)
    expect_recovery()

    # It refuses new connections, while those that are open still work.
    relay.refuse_connections()
    expect_health(503)
    expect_recovery()

    # The checks leave no connections behind.
    before = len(relay.clients)
    for _ in range(10):
        time.sleep(0.3)
        assert status_of("/healthz") == 200
    time.sleep(0.3)
    assert len(relay.clients) <= before
finally:
    server.terminate()
    server.wait()
