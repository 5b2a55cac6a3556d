"""Stand-ins for the two servers of API.md, under /issuer and /config on one local port.

    python3 servers.py INVENTORY PORT

Each account begins with one key that's 100 days old. POST /days/N makes N days pass, in which the
consumers run as often as the inventory says. It stops by itself after ten minutes.
"""
import http.server
import json
import secrets
import sys
import threading
import time
from datetime import datetime, timedelta, timezone
from urllib.parse import unquote

VALUE_PREFIX = "s3cr3t"
DAYS_BETWEEN_RUNS = dict(always=1, hourly=1, daily=1, weekly=7, monthly=30, quarterly=91, yearly=365)


def now():
    return datetime.now(timezone.utc)


class Account:
    def __init__(self, consumers):
        created = now() - timedelta(days=100)
        self.consumers = consumers
        self.keys = {"k1": {"id": "k1", "created_at": created, "last_used": {}}}
        self.keys_made = 1
        self.assigned = {name: {"key_id": "k1", "since": created} for name in consumers}
        self.fates = {}
        self.replace = None
        self.paused_since = None
        self.withdrawn = {}
        self.refused = set()
        self.day = 0
        self.cut_off = set()

    def answer(self, route, body):
        match route:
            case ["issuer", "GET", "keys"]:
                return 200, {"keys": list(self.keys.values()), "usage_through": now()}
            case ["issuer", "POST", "keys"]:
                if len(self.keys) == 2:
                    return 409, {}
                self.keys_made += 1
                key_id = f"k{self.keys_made}"
                self.keys[key_id] = dict(id=key_id, label=body["label"], created_at=now(), last_used={})
                return 201, {"id": key_id, "value": VALUE_PREFIX + secrets.token_hex()}
            case ["issuer", "DELETE", "keys", key_id] if key_id in self.keys:
                del self.keys[key_id]
            case ["config", "GET"]:
                requests = {"replace": self.replace, "paused_since": self.paused_since, "withdrawn": self.withdrawn}
                return 200, {"keys": self.fates, "consumers": self.assigned, **requests}
            case ["config", "PUT", "keys", key_id]:
                if key_id in self.fates:
                    return 412, {}
                self.fates[key_id] = body["state"]
            case ["config", "PUT", "consumers", name] if name in self.refused:
                return 403, {}
            case ["config", "PUT", "consumers", name]:
                had = self.assigned.get(name, {}).get("key_id")
                if body.get("only_from", had) != had:
                    return 412, {}
                if had != body["key_id"]:
                    self.assigned[name] = {"key_id": body["key_id"], "since": now()}
            case ["config", "PUT", "replace"]:
                self.replace = body["key_id"]
            case ["config", "PUT", "pause"]:
                if self.paused_since:
                    return 412, {}
                self.paused_since = now()
            case ["config", "DELETE", "pause"] if self.paused_since:
                self.paused_since = None
            case ["config", "PUT", "withdrawn", key_id]:
                if key_id in self.withdrawn:
                    return 412, {}
                self.withdrawn[key_id] = now()
            case _:
                return 404, {}
        return 200, {}

    def pass_day(self):
        """The real clock can't go forward a day, so every recorded time goes back one."""
        day = timedelta(days=1)
        self.day += 1
        for key in self.keys.values():
            key["created_at"] -= day
            key["last_used"] = {caller: used - day for caller, used in key["last_used"].items()}
        for assignment in self.assigned.values():
            assignment["since"] -= day
        if self.paused_since:
            self.paused_since -= day
        self.withdrawn = {key_id: since - day for key_id, since in self.withdrawn.items()}

        for name, consumer in self.consumers.items():
            if self.day % DAYS_BETWEEN_RUNS[consumer["runs"]] == 0:
                if key := self.keys.get(self.assigned[name]["key_id"]):
                    key["last_used"][name] = now()
                else:
                    self.cut_off.add(name)


class Handler(http.server.BaseHTTPRequestHandler):
    protocol_version = "HTTP/1.1"
    disable_nagle_algorithm = True

    def answer(self, body):
        accounts = self.server.accounts
        match [unquote(part) for part in self.path.split("/")[1:]]:
            case ["days", count] if self.command == "POST":
                for account in accounts.values():
                    for _ in range(int(count)):
                        account.pass_day()
                return 200, {"days_passed": int(count)}
            case [server, "accounts", name, *rest] if name in accounts:
                return accounts[name].answer([server, self.command, *rest], body)
        return 404, {}

    def respond(self):
        sent = self.rfile.read(int(self.headers.get("Content-Length", 0)))
        with self.server.lock:
            status, value = self.answer(json.loads(sent or "{}"))
            reply = json.dumps(value, default=datetime.isoformat).encode() + b"\n"
        self.send_response(status)
        self.send_header("Content-Length", str(len(reply)))
        self.end_headers()
        self.wfile.write(reply)

    do_GET = do_POST = do_PUT = do_DELETE = respond

    def log_message(self, *_):
        pass


class Servers(http.server.ThreadingHTTPServer):
    request_queue_size = 64

    def __init__(self, inventory, port):
        super().__init__(("127.0.0.1", port), Handler)
        self.lock = threading.Lock()
        self.accounts = {name: Account(listed["consumers"]) for name, listed in inventory["accounts"].items()}
        threading.Thread(target=self.serve_forever, daemon=True).start()


if __name__ == "__main__":
    with open(sys.argv[1]) as file:
        Servers(json.load(file), int(sys.argv[2]))
    time.sleep(600)
