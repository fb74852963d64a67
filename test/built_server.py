"""What the scripts share: starting the built server, and calling it as the page would."""
import contextlib
import http.client
import json
import os
import pathlib
import re
import subprocess
import time
import uuid

PASSWORD = "a-long-password"


def post(cookie, export, **arguments):
    connection = http.client.HTTPConnection("127.0.0.1", int(os.environ["PORT"]), timeout=60)
    headers = {"content-type": "application/json", "cookie": cookie, "origin": os.environ["URL"],
               "idempotency-key": uuid.uuid4().hex}
    connection.request("POST", f"/_calls/{export}", json.dumps(arguments), headers)
    reply = connection.getresponse()
    reply.body = reply.read()
    connection.close()
    return reply


def call(cookie, export, **arguments):
    reply = post(cookie, export, **arguments)
    assert reply.status == 200, (export, reply.status, reply.body)
    return json.loads(reply.body)


def sign_in(email):
    reply = post("", "account/sign_in", email=email, password=PASSWORD)
    assert reply.status == 200, reply.body
    return "; ".join(line.split(";")[0] for line in reply.headers.get_all("set-cookie"))


def wait_for_log(pattern, start=0):
    for _ in range(300):
        with open("server.log") as log:
            if found := re.search(pattern, log.read()[start:]):
                return found
        time.sleep(0.1)
    raise TimeoutError(pattern)


def add_person(name, role):
    """Has the admin invite them, and signs them in."""
    email, earlier = f"{name.lower()}@example.com", len(pathlib.Path("server.log").read_text())
    call(sign_in("admin@example.com"), "people/invite", name=name, email=email, role=role)
    call("", "reset/set_password", code=wait_for_log(r"/reset#([\w.-]+)", earlier)[1], password=PASSWORD)
    return sign_in(email)


def unpack_sample(script):
    """Fills the folder data/ from the archive that has the script's name."""
    pathlib.Path("data").mkdir(mode=0o700)
    subprocess.run(["tar", "-xzf", pathlib.Path(script).with_suffix(".tar.gz"), "-C", "data"], check=True)


@contextlib.contextmanager
def running():
    """Serves the folder data/, and logs to server.log."""
    settings = {"DATA": "data", "ADMIN_EMAIL": "admin@example.com", "ADMIN_PASSWORD": PASSWORD, "SMTP": "log"}
    with open("server.log", "w") as output:
        server = subprocess.Popen([os.environ["PROGRAM"]], env=os.environ | settings, stdout=output, stderr=output)
    try:
        wait_for_log("listening on")
        yield
    finally:
        server.terminate()
        server.wait()
