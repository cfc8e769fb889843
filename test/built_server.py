"""Runs the built server for a script, and calls it as its admin."""
import contextlib, json, os, subprocess, time, urllib.request, uuid

URL = os.environ["URL"]
cookies = urllib.request.HTTPCookieProcessor()
opener = urllib.request.build_opener(urllib.request.ProxyHandler({}), cookies)


def post(name, body, content_type):
    headers = {"content-type": content_type, "origin": URL, "idempotency-key": str(uuid.uuid4())}
    with opener.open(urllib.request.Request(f"{URL}/_calls/{name}", body, headers), timeout=60) as reply:
        return json.loads(reply.read() or "null")


def call(export, **arguments):
    return post(export, json.dumps(arguments).encode(), "application/json")


def wait_for_server():
    for _ in range(200):
        try:
            return opener.open(f"{URL}/healthz", timeout=5).close()
        except OSError:
            time.sleep(0.1)
    raise AssertionError("the server didn't start")


@contextlib.contextmanager
def serving():
    settings = {"DATA": "data", "ADMIN_EMAIL": "admin@example.com", "ADMIN_PASSWORD": "a-long-test-password"}
    with open("server.log", "a") as log:
        server = subprocess.Popen([os.environ["PROGRAM"]], env=os.environ | settings, stdout=log, stderr=log)
    try:
        wait_for_server()
        if not cookies.cookiejar:
            call("account/sign_in", email=settings["ADMIN_EMAIL"], password=settings["ADMIN_PASSWORD"])
        yield
    finally:
        server.kill()
        server.wait()
