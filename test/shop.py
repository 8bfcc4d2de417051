"""Drives the built server, for the scripts that crowd or fill its store."""
import http.client
import json
import os
import subprocess
import sys

PASSWORD = "a long password"


def long(identifier):
    return identifier.ljust(200, "_")


def package(name, claims, version=1):
    return {"name": name, "version": str(version), "claims": claims}


def manifest(packages, systems=("os",), intended=(), replaces=()):
    ids = [path.removeprefix("/releases/") for path in replaces]
    return {"systems": systems, "intended_models": intended, "packages": packages, "replaces": ids}


class Shop:
    """A server with an empty store in the folder `data`. A call is Eve's unless it says `by` whom."""

    def __init__(self, data, **settings):
        self.settings = settings | {"DATA": data, "ENGINEER_NAME": "eve", "ENGINEER_PASSWORD": PASSWORD}
        self.log = open(f"{data}.log", "w")

    def __enter__(self):
        self.start()
        return self

    def __exit__(self, failure, *_):
        self.kill()
        if failure:
            print(open(self.log.name).read()[-1500:], file=sys.stderr)

    def start(self):
        self.server = subprocess.Popen(
            [os.environ["PROGRAM"]], env=os.environ | self.settings, stdout=subprocess.PIPE, stderr=self.log
        )
        try:
            assert self.server.stdout.readline(), "the server didn't start"
            self.eve = self.sign_in("/login", "eve")
        except BaseException:
            self.kill()
            raise

    def kill(self):
        self.server.kill()
        self.server.wait()

    def restart(self):
        self.kill()
        self.start()

    def send(self, method, path, body=None, by=None):
        """Returns the reply's status and its JSON."""
        connection = http.client.HTTPConnection("127.0.0.1", int(os.environ["PORT"]), timeout=300)
        headers = (self.eve if by is None else by) | {"content-type": "application/json"}
        connection.request(method, path, None if body is None else json.dumps(body), headers)
        reply = connection.getresponse()
        return reply.status, json.loads(reply.read() or "null")

    def call(self, method, path, body=None, by=None):
        status, reply = self.send(method, path, body, by)
        assert status < 300, (method, path, status, reply)
        return reply

    def sign_in(self, path, name):
        token = self.call("POST", path, {"name": name, "password": PASSWORD}, by={})["token"]
        return {"authorization": f"Bearer {token}"}

    def add_vendor(self, name):
        vendor = self.sign_in("/join", name)
        self.call("PUT", f"/members/{name}/role", {"role": "vendor"})
        return vendor

    def register(self, model, devices, systems=("os",)):
        """`devices` has each one's identifiers. They are named d0, d1 and so on."""
        named = [{"name": f"d{n}", "identifiers": own} for n, own in enumerate(devices)]
        self.call("PUT", f"/models/{model}", {"systems": systems, "devices": named})

    def draft(self, vendor, packages, **rest):
        """Saves a draft and its files, and returns its path."""
        path = "/releases/" + self.call("POST", "/releases", manifest(packages, **rest), vendor)["id"]
        for each in packages:
            self.call("PUT", f"{path}/files/{each['name']}", "driver", vendor)
        return path

    def preview(self, path):
        return self.call("GET", f"{path}/preview")

    def publish(self, vendor, packages, **rest):
        """Puts a new release live, whatever its preview warns of, and returns its path."""
        path = self.draft(vendor, packages, **rest)
        accepted = {f"accept_{harm}": True for harm in ("unintended", "split_sets", "no_driver")}
        self.call("POST", f"{path}/publish", {"fingerprint": self.preview(path)["fingerprint"]} | accepted)
        return path

    def downloads(self, model, system="os", query=""):
        return self.call("GET", f"/models/{model}/downloads/{system}{query}", by={})
