"""Usage: python3 with_servers.py STOCK.json COMMAND...

Runs COMMAND beside a toy warehouse and notice server, with their settings in its environment.
The servers keep everything in memory, and stop when the command ends. To have units come back,
edit STOCK.json while they run.
"""
import functools
import json
import os
import subprocess
import sys
import threading
from http.server import BaseHTTPRequestHandler, ThreadingHTTPServer
from urllib.parse import parse_qs, urlsplit

NO_STOCK = {"on_hand": 0, "scrapped": 0, "shipments": []}

holds = {}  # For each lot, the recalls that hold it.
states = {}  # For each message's path, "delivered" or "canceled".
lock = threading.Lock()


@functools.lru_cache(maxsize=1)
def load_stock(_version):
    with open(sys.argv[1]) as file:
        return json.load(file)


def current_stock():
    details = os.stat(sys.argv[1])
    return load_stock((details.st_mtime_ns, details.st_size))


def carry_out(order):
    recalls = holds.setdefault(order["lot"], set())
    if order["action"] == "hold":
        recalls.add(order["recall"])
    else:
        recalls.discard(order["recall"])


class Handler(BaseHTTPRequestHandler):
    protocol_version = "HTTP/1.1"
    disable_nagle_algorithm = True

    def do_GET(self):
        lot = parse_qs(urlsplit(self.path).query)["lot"][0]
        with lock:
            held_by = sorted(holds.get(lot, []))
        self.reply({**NO_STOCK, **current_stock().get(lot, {}), "held_by": held_by})

    def do_PUT(self):
        message = json.loads(self.rfile.read(int(self.headers["content-length"])))
        with lock:
            if self.path.startswith("/orders/") and self.path not in states:
                carry_out(message)
            state = states.setdefault(self.path, "delivered")
        self.reply({"state": state})

    def do_DELETE(self):
        with lock:
            state = states.setdefault(self.path, "canceled")
        self.reply({"state": state})

    def reply(self, value):
        body = json.dumps(value).encode()
        self.send_response(200)
        self.send_header("content-type", "application/json")
        self.send_header("content-length", str(len(body)))
        self.end_headers()
        self.wfile.write(body)

    def log_message(self, *_):
        pass


class Server(ThreadingHTTPServer):
    request_queue_size = 64


current_stock()  # A wrong file should fail before the command runs.
for name in ["WAREHOUSE", "NOTICES"]:
    server = Server(("127.0.0.1", 0), Handler)
    threading.Thread(target=server.serve_forever, daemon=True).start()
    os.environ[f"{name}_URL"] = f"http://127.0.0.1:{server.server_port}"
    os.environ[f"{name}_TOKEN"] = "placeholder"

sys.exit(subprocess.call(sys.argv[2:]))
