#!/usr/bin/env python3
"""Runs two copies of the built server on one database, races announcements, resets, undos and
removals between them, sends the largest input that each limit allows, and floods a locked service."""
import http.client, json, os, re, resource, subprocess, time
from concurrent.futures import ThreadPoolExecutor
from urllib.parse import urlencode

PORTS = [int(os.environ["PORT"]), int(os.environ["PORT"]) + 1]
ADMINS = ["ada", "grace"]  # Each copy is started with one of them.
PASSWORD = "the admin's first password"
NEW_PASSWORD = "a better one"
SPACE = 2**32


def send(port, method, path, body=None, headers={}):
    connection = http.client.HTTPConnection("127.0.0.1", port, timeout=60)
    connection.request(method, path, body, headers)
    return connection


def receive(connection):
    reply = connection.getresponse()
    reply.text = reply.read().decode()
    connection.close()
    return reply


def call(port, method, path, body=None, headers={}):
    return receive(send(port, method, path, body, headers))


def send_form(port, cookie, path, **fields):
    headers = {"content-type": "application/x-www-form-urlencoded", **cookie}
    return send(port, "POST", path, urlencode(fields, doseq=True), headers)


def submit(port, cookie, path, **fields):
    return receive(send_form(port, cookie, path, **fields))


def sign_in(port, name="ada", password=PASSWORD):
    reply = submit(port, {}, "/sign-in", name=name, password=password)
    assert reply.status == 303, reply.text
    return {"cookie": reply.getheader("set-cookie").split(";")[0]}


def add_service(cookie, name):
    assert submit(PORTS[0], cookie, "/services", name=name).status == 303
    return add_key(cookie, name)


def add_key(cookie, name, label="ci", issuing_port=PORTS[1]):
    shown = submit(issuing_port, cookie, f"/services/{name}/keys", label=label, password=PASSWORD)
    key = re.search(r'<output id="key">(.*?)<', shown.text)[1]
    headers = {"authorization": f"Bearer {key}", "content-type": "application/json"}

    def announce(port, version, endpoints=[]):
        body = json.dumps({"version": version, "endpoints": endpoints})
        return call(port, "POST", f"/api/services/{name}/announcements", body, headers).status

    announce.headers = headers
    return announce


def read_versions(cookie, path):
    versions, query = [], ""
    while True:
        page = call(PORTS[0], "GET", path + query, headers=cookie).text
        versions += map(int, re.findall(r"<code>(\d+)</code></td>", page))
        link = re.search(r'rel="next" href="(.*?)"', page)
        if not link:
            return versions[::-1]
        query = link[1]


def race_across_the_wrap(cookie):
    announce = add_service(cookie, "billing")
    offers = [(port, version % SPACE) for version in range(-150, 150) for port in PORTS]
    with ThreadPoolExecutor(16) as pool:
        statuses = list(pool.map(lambda offer: announce(*offer), offers))

    assert set(statuses) == {201, 409}, set(statuses)
    accepted = [version for (_, version), status in zip(offers, statuses) if status == 201]
    history = read_versions(cookie, "/services/billing")
    assert history == accepted and history[-1] == 149, (history, accepted)
    assert all(0 < (b - a) % SPACE < SPACE // 2 for a, b in zip(history, history[1:]))


def count_simultaneous_tries(cookie):
    announce = add_service(cookie, "search")
    with ThreadPoolExecutor(16) as pool:
        statuses = list(pool.map(lambda port: announce(port, 7), PORTS * 100))

    assert sorted(statuses) == [201] + [409] * 199, statuses
    page = call(PORTS[0], "GET", "/services/search/refusals", headers=cookie).text
    assert re.findall(r"<td>(\d+)</td>", page) == ["199"], page


def send_the_largest_inputs(cookie):
    name = "a" * 253
    announce = add_service(cookie, name)

    # A quotation mark grows in JSON, in a form and in HTML. Each list gets a full page of them.
    endpoints = ['"' * 1000] * 250
    for version in range(25):
        assert [announce(PORTS[0], version, endpoints) for _ in range(2)] == [201, 409]
    assert announce(PORTS[0], 25, endpoints + ["a"]) == 400
    assert announce(PORTS[0], 25, ["a" * 1001]) == 400

    fields = dict(last_entry=25, version=0, endpoints="\r\n".join(endpoints), reason="\U0001f527" * 1000)
    assert submit(PORTS[1], cookie, f"/services/{name}/reset", **fields).status == 303
    for page in ["", "/refusals", "/reset"]:
        assert call(PORTS[0], "GET", f"/services/{name}{page}", headers=cookie).status == 200, page


def flood_with_refusals(cookie):
    announce = add_service(cookie, "rebuilt")
    assert announce(PORTS[0], 90_000) == 201
    endpoints = ["a" * 1000] * 250
    for versions in [range(1, 101), range(101, 1101)]:
        with ThreadPoolExecutor(8) as pool:
            assert set(pool.map(lambda v: announce(PORTS[v % 2], v, endpoints), versions)) == {409}

    assert sorted(read_versions(cookie, "/services/rebuilt/refusals")) == list(range(101, 1101))
    assert read_versions(cookie, "/services/rebuilt") == [90_000]
    assert read_versions(cookie, "/services/search/refusals") == [7]


def keys_to_tick(cookie, name):
    page = call(PORTS[0], "GET", f"/services/{name}/reset", headers=cookie).text
    return re.findall(r'name="fence" value="(\w+)"', page)


def fence_a_busy_leftover(cookie):
    announce = add_service(cookie, "leftover")
    assert announce(PORTS[0], 90_000) == 201
    fields = dict(last_entry=1, version=1, endpoints="", reason="Rebuilt", fence=keys_to_tick(cookie, "leftover"))
    with ThreadPoolExecutor(8) as pool:
        replies = {v: pool.submit(announce, PORTS[v % 2], v) for v in range(90_001, 90_201)}
        replies[90_050].result()
        assert submit(PORTS[0], cookie, "/services/leftover/reset", **fields).status == 303

    statuses = {version: reply.result() for version, reply in replies.items()}
    assert set(statuses.values()) <= {201, 409, 403} and announce(PORTS[1], 90_201) == 403, statuses
    accepted = [version for version, status in statuses.items() if status == 201]
    assert read_versions(cookie, "/services/leftover") == [90_000, *accepted, 1]


def undo_the_largest_reset(cookie, fields):
    for number, fence in enumerate([[], fields["fence"]]):
        form = {**fields, "last_entry": number, "version": number, "fence": fence}
        assert submit(PORTS[0], cookie, "/services/fleet/reset", **form).status == 303

    assert "to lift 1,000 fences" in call(PORTS[0], "GET", "/services/fleet", headers=cookie).text
    assert submit(PORTS[0], cookie, "/services/fleet/undo", entry=2).status == 400
    with ThreadPoolExecutor(10) as pool:
        undos = pool.map(lambda port: submit(port, cookie, "/services/fleet/undo", entry=2, password=PASSWORD), PORTS * 5)
    assert sorted(reply.status for reply in undos) == [303] + [409] * 9
    assert read_versions(cookie, "/services/fleet") == [0, 1, 0]
    assert keys_to_tick(cookie, "fleet") == fields["fence"]

    # Undoing that undo would fence none of them. A form from before it has two problems.
    page = call(PORTS[0], "GET", "/services/fleet", headers=cookie).text
    assert re.findall(r"<code>(\w+)</code>", page.split("won't fence")[1].split("</form>")[0]) == fields["fence"]
    refused = submit(PORTS[0], cookie, "/services/fleet/reset", last_entry=2, version=-1, **fields)
    assert refused.status == 400 and "The history has changed" in refused.text


def fence_and_unfence_the_most_keys(cookie):
    assert submit(PORTS[0], cookie, "/services", name="fleet").status == 303
    with ThreadPoolExecutor(4) as pool:
        fleet = list(pool.map(lambda i: add_key(cookie, "fleet", '"' * 200, PORTS[i % 2]), range(1000)))

    ids = keys_to_tick(cookie, "fleet")
    fields = dict(endpoints="\r\n".join(['"' * 1000] * 250), reason="\U0001f527" * 1000, fence=ids)
    refused = submit(PORTS[0], cookie, "/services/fleet/reset", last_entry=1, version=1, **fields)
    assert refused.status == 409 and refused.text.count(" checked") == len(ids) == 1000
    undo_the_largest_reset(cookie, fields)

    # A full page of the history has the largest entries.
    for number in range(3, 28):
        assert submit(PORTS[0], cookie, "/services/fleet/reset", last_entry=number, version=number, **fields).status == 303

    assert call(PORTS[0], "GET", "/services/fleet", headers=cookie).text.count("<li>Fenced") == 25_000
    assert call(PORTS[0], "GET", "/services/fleet/keys", headers=cookie).text.count("Fenced by entry 4<") == 1000
    assert submit(PORTS[0], cookie, f"/services/fleet/keys/{ids[0]}/lift", fenced_by=4, password=PASSWORD).status == 303
    with ThreadPoolExecutor(8) as pool:
        statuses = pool.map(lambda i: fleet[i](PORTS[i % 2], 28), range(1000))
    assert sorted(statuses) == [201] + [403] * 999


def flood_a_locked_service(cookie):
    stuck, free = add_service(cookie, "stuck"), add_service(cookie, "free")
    port, count = PORTS[0], 700  # The server runs 512 short requests at once, and a few spare.
    assert stuck(port, 30) == 201
    resource.setrlimit(resource.RLIMIT_NOFILE, (resource.getrlimit(resource.RLIMIT_NOFILE)[1],) * 2)

    psql = ["psql", "-Atq", os.environ["DATABASE_URL"]]
    with subprocess.Popen(psql, stdin=subprocess.PIPE, stdout=subprocess.PIPE, text=True) as lock:
        print("begin; select name from service where name = 'stuck' for no key update;", file=lock.stdin, flush=True)
        assert lock.stdout.readline() == "stuck\n"
        body = json.dumps({"version": 30, "endpoints": []})
        announcements = [send(port, "POST", "/api/services/stuck/announcements", body, stuck.headers) for _ in range(count)]
        form = dict(last_entry=1, version=30, endpoints="", reason="Rebuilt")
        resets = [send_form(port, cookie, "/services/stuck/reset", **form) for _ in range(count)]
        time.sleep(2)

        # These come from the very key and session that are waiting, and the lock is held until they're answered.
        assert call(port, "GET", "/api/services/stuck", headers=stuck.headers).status == 200
        assert call(port, "GET", "/", headers=cookie).status == 200
        assert free(port, 30) == 201
        assert submit(port, cookie, "/services/free/reset", **{**form, "version": 1}).status == 303

    # Had those waited, the first in each queue would have run out of time. The last may, on a slow machine.
    for waiting in [announcements, resets]:
        statuses = [receive(connection).status for connection in waiting]
        assert statuses[:10] == [409] * 10 and set(statuses) <= {409, 503}, statuses


def end_a_session_on_the_other_copy(cookie):
    phone = sign_in(PORTS[1])
    assert call(PORTS[1], "GET", "/", headers=phone).status == 200
    changed = submit(PORTS[0], cookie, "/account/password", old_password=PASSWORD, password=NEW_PASSWORD)
    assert changed.status == 200
    assert call(PORTS[1], "GET", "/", headers=phone).status == 401


def have_the_admins_remove_each_other():
    passwords = [NEW_PASSWORD, PASSWORD]
    cookies = list(map(sign_in, PORTS, ADMINS, passwords))
    pages = [call(PORTS[0], "GET", "/engineers", headers=cookie).text for cookie in cookies]
    paths = [re.search(r"/engineers/\w+/remove", page)[0] for page in pages]
    with ThreadPoolExecutor(2) as pool:
        removals = pool.map(lambda i: submit(PORTS[i], cookies[i], paths[i], password=passwords[i]), [0, 1])
        statuses = [reply.status for reply in removals]

    # The other gets 403 if they were removed just before their password was checked.
    assert sorted(statuses) in ([303, 401], [303, 403]), statuses
    for cookie, status in zip(cookies, statuses):
        assert call(PORTS[0], "GET", "/engineers", headers=cookie).status == (200 if status == 303 else 401)


def wait_until_ready(port):
    for _ in range(600):
        try:
            if call(port, "GET", "/healthz").status == 200:
                return
        except ConnectionError:
            pass
        time.sleep(0.1)
    raise TimeoutError(f"nothing is serving on port {port}")


settings = {**os.environ, "ADMIN_PASSWORD": PASSWORD}
servers = [
    subprocess.Popen([os.environ["PROGRAM"]], env={**settings, "PORT": str(port), "ADMIN_NAME": name})
    for port, name in zip(PORTS, ADMINS)
]
try:
    for port in PORTS:
        wait_until_ready(port)
    laptop = sign_in(PORTS[0])
    race_across_the_wrap(laptop)
    count_simultaneous_tries(laptop)
    send_the_largest_inputs(laptop)
    flood_with_refusals(laptop)
    fence_a_busy_leftover(laptop)
    fence_and_unfence_the_most_keys(laptop)
    flood_a_locked_service(laptop)
    end_a_session_on_the_other_copy(laptop)
    have_the_admins_remove_each_other()
finally:
    for server in servers:
        server.terminate()
        server.wait()
