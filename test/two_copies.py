#!/usr/bin/env python3
"""Runs two copies of the built server on one database, races announcements between them, and sends
the largest input that each limit allows."""
import http.client, json, os, re, subprocess, time
from concurrent.futures import ThreadPoolExecutor
from urllib.parse import urlencode

PORTS = [int(os.environ["PORT"]), int(os.environ["PORT"]) + 1]
PASSWORD = "the admin's first password"
SPACE = 2**32


def call(port, method, path, body=None, headers={}):
    connection = http.client.HTTPConnection("127.0.0.1", port, timeout=60)
    connection.request(method, path, body, headers)
    reply = connection.getresponse()
    reply.text = reply.read().decode()
    connection.close()
    return reply


def submit(port, cookie, path, **fields):
    headers = {"content-type": "application/x-www-form-urlencoded", **cookie}
    return call(port, "POST", path, urlencode(fields), headers)


def sign_in(port):
    reply = submit(port, {}, "/sign-in", name="ada", password=PASSWORD)
    assert reply.status == 303, reply.text
    return {"cookie": reply.getheader("set-cookie").split(";")[0]}


def add_service(cookie, name):
    assert submit(PORTS[0], cookie, "/services", name=name).status == 303
    shown = submit(PORTS[1], cookie, f"/services/{name}/keys", label="ci", password=PASSWORD)
    key = re.search(r'<output id="key">(.*?)<', shown.text)[1]
    headers = {"authorization": f"Bearer {key}", "content-type": "application/json"}

    def announce(port, version, endpoints=[]):
        body = json.dumps({"version": version, "endpoints": endpoints})
        return call(port, "POST", f"/api/services/{name}/announcements", body, headers).status

    return announce


def read_history(cookie, name):
    versions, query = [], ""
    while True:
        page = call(PORTS[0], "GET", f"/services/{name}{query}", headers=cookie).text
        versions += map(int, re.findall(r"<code>(\d+)</code>", page))
        link = re.search(r'rel="next" href="(.*?)"', page)
        if not link:
            return versions[::-1]
        query = link[1]


def race_across_the_wrap(cookie):
    announce = add_service(cookie, "billing")
    offers = [(port, version % SPACE) for version in range(-150, 150) for port in PORTS]
    with ThreadPoolExecutor(16) as pool:
        statuses = list(pool.map(lambda offer: announce(*offer), offers))

    assert set(statuses) == {201, 409}, set(statuses)
    accepted = [version for (_, version), status in zip(offers, statuses) if status == 201]
    history = read_history(cookie, "billing")
    assert history == accepted and history[-1] == 149, (history, accepted)
    assert all(0 < (b - a) % SPACE < SPACE // 2 for a, b in zip(history, history[1:]))


def count_simultaneous_tries(cookie):
    announce = add_service(cookie, "search")
    with ThreadPoolExecutor(16) as pool:
        statuses = list(pool.map(lambda port: announce(port, 7), PORTS * 100))

    assert sorted(statuses) == [201] + [409] * 199, statuses
    page = call(PORTS[0], "GET", "/services/search/refusals", headers=cookie).text
    assert re.findall(r"<td>(\d+)</td>", page) == ["199"], page


def send_the_largest_inputs(cookie):
    name = "a" * 253
    announce = add_service(cookie, name)

    # A quotation mark grows in JSON, in a form and in HTML. Each list gets a full page of them.
    endpoints = ['"' * 1000] * 250
    for version in range(25):
        assert [announce(PORTS[0], version, endpoints) for _ in range(2)] == [201, 409]
    assert announce(PORTS[0], 25, endpoints + ["a"]) == 400
    assert announce(PORTS[0], 25, ["a" * 1001]) == 400

    fields = dict(last_entry=25, version=0, endpoints="\r\n".join(endpoints), reason="\U0001f527" * 1000)
    assert submit(PORTS[1], cookie, f"/services/{name}/reset", **fields).status == 303
    for page in ["", "/refusals", "/reset"]:
        assert call(PORTS[0], "GET", f"/services/{name}{page}", headers=cookie).status == 200, page


def end_a_session_on_the_other_copy(cookie):
    phone = sign_in(PORTS[1])
    assert call(PORTS[1], "GET", "/", headers=phone).status == 200
    changed = submit(PORTS[0], cookie, "/account/password", old_password=PASSWORD, password="a better one")
    assert changed.status == 200
    assert call(PORTS[1], "GET", "/", headers=phone).status == 401


def wait_until_ready(port):
    for _ in range(600):
        try:
            if call(port, "GET", "/healthz").status == 200:
                return
        except ConnectionError:
            pass
        time.sleep(0.1)
    raise TimeoutError(f"nothing is serving on port {port}")


settings = {**os.environ, "ADMIN_NAME": "ada", "ADMIN_PASSWORD": PASSWORD}
servers = [subprocess.Popen([os.environ["PROGRAM"]], env={**settings, "PORT": str(port)}) for port in PORTS]
try:
    for port in PORTS:
        wait_until_ready(port)
    laptop = sign_in(PORTS[0])
    race_across_the_wrap(laptop)
    count_simultaneous_tries(laptop)
    send_the_largest_inputs(laptop)
    end_a_session_on_the_other_copy(laptop)
finally:
    for server in servers:
        server.terminate()
        server.wait()
