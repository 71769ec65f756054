"""Starts the built server that PROGRAM names, and calls it as the network lead."""
import copy
import http.client
import json
import os
import subprocess

LEAD = {"name": "lead", "password": "a long password"}


class Server:
    def __enter__(self):
        self.headers = {"content-type": "application/json"}
        self.start()
        self.headers["authorization"] = "Bearer " + self.call("POST", "/login", LEAD)["token"]
        return self

    def __exit__(self, *_):
        self.stop()

    def stop(self):
        self.connection.close()
        self.process.terminate()
        assert self.process.wait(60) == 0, "the server didn't stop cleanly"

    def start(self, **more):
        settings = dict(os.environ, LEAD_NAME=LEAD["name"], LEAD_PASSWORD=LEAD["password"], **more)
        self.process = subprocess.Popen([os.environ["PROGRAM"]], env=settings, stdout=subprocess.PIPE)
        assert self.process.stdout.readline(), "the server didn't start"
        self.connect()

    def connect(self):
        self.connection = http.client.HTTPConnection("127.0.0.1", int(os.environ["PORT"]), timeout=60)

    def another_client(self):
        client = copy.copy(self)
        client.connect()
        return client

    def kill_and_restart(self):
        self.connection.close()
        self.process.kill()
        self.process.wait()
        self.start()

    def call(self, method, path, body=None, status=200):
        self.connection.request(method, path, body and json.dumps(body), self.headers)
        response = self.connection.getresponse()
        reply = response.read()
        assert response.status == status, (method, path, response.status, reply[:300])
        return json.loads(reply) if reply else None
