"""Runs the built program, $PROGRAM, against the demo's servers, over real sockets."""
import json
import os
import subprocess
import sys
import time
from pathlib import Path

sys.path.insert(0, str(Path(__file__).resolve().parent.parent / "demo"))
import servers


def write_inventory(accounts):
    Path("inventory.json").write_text(json.dumps({"accounts": accounts}))


class Fleet:
    """New servers and an inventory for these accounts, for the length of a `with` block.

    Every consumer begins on k1, which is due and isn't stored.
    """

    def __init__(self, accounts):
        write_inventory(accounts)
        self.servers = servers.Servers({"accounts": accounts}, int(os.environ["PORT"]))
        self.accounts = self.servers.accounts

    def __enter__(self):
        return self

    def __exit__(self, *_):
        self.servers.shutdown()
        self.servers.server_close()

    def keyturn(self, *arguments, exit_code):
        """Returns the report."""
        url = f"http://127.0.0.1:{self.servers.server_port}"
        settings = dict(ISSUER_URL=f"{url}/issuer", ISSUER_TOKEN="a", CONFIG_URL=f"{url}/config", CONFIG_TOKEN="b")
        command = [os.environ["PROGRAM"], *arguments]
        began = time.monotonic()
        ran = subprocess.run(command, env=os.environ | settings, capture_output=True, text=True, timeout=120)
        print(f"{' '.join(arguments)}: {time.monotonic() - began:.2f} s")
        assert ran.returncode == exit_code, (ran.returncode, ran.stdout[:2000], ran.stderr[-2000:])
        assert servers.VALUE_PREFIX not in ran.stdout + ran.stderr
        return ran.stdout

    def pass_days(self, count):
        for account in self.accounts.values():
            for _ in range(count):
                account.pass_day()
            assert not account.cut_off, account.cut_off
