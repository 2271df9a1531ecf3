"""What the scripts share: running the built server, and calling it. This isn't a script itself."""
import contextlib
import json
import os
import subprocess
import time
import urllib.error
import urllib.request

PORT = int(os.environ["PORT"])
ADMIN = "a-token-for-this-script-alone"
BATCH = 1000
POWER = "5260250995"
FIRST_MONTH, MONTH = "2016-01", "2016-02"  # so that the overview has over ten years of open months
SUPPLIER = {"name": "Power", "tax_id": POWER, "first_month": FIRST_MONTH}


def wait_until_up(port):
    for _ in range(600):
        try:
            return urllib.request.urlopen(f"http://127.0.0.1:{port}/healthz", timeout=5)
        except OSError:
            time.sleep(0.1)
    raise SystemExit("the server didn't start")


@contextlib.contextmanager
def servers_on(ports):
    """Starts a copy of the server on each port at once, all on one database."""
    settings = {**os.environ, "ADMIN_TOKEN": ADMIN}
    servers = [
        subprocess.Popen([os.environ["PROGRAM"]], env={**settings, "PORT": str(port)})
        for port in ports
    ]
    try:
        for port in ports:
            wait_until_up(port)
        yield servers
    finally:
        for server in servers:
            server.terminate()
            server.wait()


def serve(test):
    """Runs the test beside one server, and gives it a bookkeeper's token."""
    with servers_on([PORT]) as [server]:
        account = call(ADMIN, "POST", "/accounts", {"name": "Basia", "role": "bookkeeper"}, 201)
        test(call(ADMIN, "POST", f"/accounts/{account['id']}/token", {}, 201)["token"])
        with open(f"/proc/{server.pid}/status") as status:
            print(next(line for line in status if line.startswith("VmHWM")), end="")


def try_call(token, method, path, body=None, port=PORT):
    """Returns the reply's status and its JSON, even if it's a refusal."""
    request = urllib.request.Request(
        f"http://127.0.0.1:{port}{path}",
        method=method,
        data=None if body is None else json.dumps(body, separators=(",", ":")).encode(),
        headers={"authorization": f"Bearer {token}", "content-type": "application/json"},
    )
    started = time.monotonic()
    try:
        reply = urllib.request.urlopen(request, timeout=60)
    except urllib.error.HTTPError as refusal:
        reply = refusal
    text = reply.read()
    if (took := time.monotonic() - started) > 0.5:
        print(f"{took:.1f} s: {method} {path}", flush=True)
    return reply.status, json.loads(text) if text else None


def call(token, method, path, body=None, status=200):
    """Returns the JSON of a reply, which has to have that status."""
    answered, reply = try_call(token, method, path, body)
    assert answered == status, (method, path, answered, str(reply)[:300])
    return reply


def pages(listed, query=""):
    """Follows `next` through a list as the admin, and yields each page."""
    after = ""
    while True:
        page = call(ADMIN, "GET", f"{listed}?{query}{after}")
        yield page
        if page.get("next") is None:
            return
        after = f"&after={page['next']}"


def add_client(staff, name, first_month=FIRST_MONTH):
    """Returns the client's path."""
    client = {"name": name, "tax_id": f"DE{name}", "first_month": first_month}
    path = f"/clients/{call(staff, 'POST', '/clients', client, 201)['id']}"
    call(staff, "POST", path + "/numberings", {"pattern": "FV/{n}"}, 201)
    return path


def paper(seller, number, **more):
    return {"seller_tax_id": seller, "number": number, "issued_on": MONTH + "-10", "gross": 1, **more}


def send(staff, path, papers, at_once=BATCH):
    """Submits the papers in batches, and returns the result of each paper."""
    results = []
    for at in range(0, len(papers), at_once):
        batch = {"documents": papers[at : at + at_once]}
        results += call(staff, "POST", path + "/batches", batch)["results"]
    return results


def amend(staff, path, document_id, document, status=201):
    body = {"reason": "Ż" * 1000, "document": document}
    return call(staff, "POST", f"{path}/documents/{document_id}/amendments", body, status)
