#!/usr/bin/env python3
"""Runs two copies of the built server on one database, for what a simulation can't show.

That's real races between the copies, the largest requests and replies, revocations in the middle of
writes, clients that stall or flood, and speed beside many landings. The end of the file has each job.
"""
import collections
import concurrent.futures
import contextlib
import datetime
import decimal
import json
import os
import secrets
import socket
import subprocess
import time
import urllib.error
import urllib.request

PORTS = [int(os.environ["PORT"]), int(os.environ["PORT"]) + 1]
ADMIN = secrets.token_hex(16)
DAY = str(datetime.date.today() - datetime.timedelta(days=2))


def call(token, method, path, body=None, copy=0):
    data = None if body is None else json.dumps(body, separators=(",", ":")).encode()
    return call_with_bytes(token, method, path, data, copy)


def call_with_bytes(token, method, path, data, copy=0):
    """If `data` is an iterator, it's sent in chunks."""
    request = urllib.request.Request(
        f"http://127.0.0.1:{PORTS[copy]}{path}",
        method=method,
        data=data,
        headers={"authorization": f"Bearer {token}", "content-type": "application/json"},
    )
    try:
        response = urllib.request.urlopen(request, timeout=60)
    except urllib.error.HTTPError as refusal:
        response = refusal
    with response:
        return response.status, json.loads(response.read() or "null", parse_float=decimal.Decimal)


def add(token, path, **body):
    status, reply = call(token, "POST", path, body)
    assert status == 201, (path, status, reply)
    return reply


def add_person(role):
    id = add(ADMIN, "/accounts", name=role, role=role)["id"]
    return id, add(ADMIN, f"/accounts/{id}/token")["token"]


def read_all(token, path, query=""):
    items, after = [], ""
    while after is not None:
        status, page = call(token, "GET", f"{path}?{query}after={after}")
        assert status == 200, (path, status, page)
        items += page["items"]
        after = page.get("next")
    return items


def run_sql(statements):
    return subprocess.check_output(["psql", "-XqAt", "-c", statements, os.environ["DATABASE_URL"]])


def wait_until_up(copy):
    for _ in range(600):
        try:
            return call(ADMIN, "GET", "/me", copy=copy)
        except OSError:
            time.sleep(0.1)
    raise SystemExit("the server didn't start")


def set_up(manager, harvesters, name, cap_tonnes):
    sections = [add(manager, "/sections", name=f"{name} {n}", fallow_seasons=1)["id"] for n in range(2)]
    for n, (id, _) in enumerate(harvesters):
        add(manager, "/licenses", harvester_id=id, section_id=sections[n % 2], valid_from=DAY, valid_until=DAY)
    quota = add(manager, "/quotas", season_id=1, name=name, cap_tonnes=cap_tonnes, section_ids=sections)
    return quota["id"], sections


def race_for_a_quota(manager, inspector, harvesters):
    quota, sections = set_up(manager, harvesters, "Kelp", 30)

    def declare(n):
        load = dict(section_id=sections[n % 2], landed_on=DAY, wet_kg=1000, water_fraction=0.8)
        status, reply = call(harvesters[n % len(harvesters)][1], "POST", "/landings", load, n // 2 % 2)
        return reply.get("code", status)

    def correct(n):
        correction = dict(reason="Weighed again", wet_kg=1500)
        status, reply = call(inspector, "POST", f"/landings/{landings[n]['id']}/corrections", correction, n % 2)
        return status, reply.get("overdraws")

    with concurrent.futures.ThreadPoolExecutor(40) as pool:
        # Each load is 0.2 tonnes dry.
        outcomes = collections.Counter(pool.map(declare, range(400)))
        assert outcomes == {201: 150, "quota_spent": 250}, outcomes
        landings = read_all(inspector, "/landings")
        assert sum(landing["current"]["dry_tonnes"] for landing in landings) == 30

        # Each correction adds 0.1 tonnes, so there's room for ten.
        assert call(manager, "PATCH", f"/quotas/{quota}", dict(cap_tonnes=31))[0] == 200
        outcomes = collections.Counter(pool.map(correct, range(150)))
        assert outcomes == {(201, False): 10, (201, True): 140}, outcomes

    assert call(manager, "GET", f"/quotas/{quota}")[1]["remaining_tonnes"] == -14


def race_to_count_each_load(manager, inspector, harvesters):
    """Each harvester's load is declared once and found twice, all at once and on both copies."""
    quota, sections = set_up(manager, harvesters, "Oarweed", 30)

    def send(n):
        (id, token), is_declared = harvesters[n // 3], n % 3 == n // 3 % 3
        load = dict(section_id=sections[n // 3 % 2], landed_on=DAY, wet_kg=1000, water_fraction=0.8)
        if is_declared:
            status, reply = call(token, "POST", "/landings", load, n % 2)
        else:
            status, reply = call(inspector, "POST", "/found-loads", dict(load, harvester_id=id, reason="Seen"), n % 2)
        return reply.get("code", status)

    with concurrent.futures.ThreadPoolExecutor(60) as pool:
        outcomes = collections.Counter(pool.map(send, range(60)))
    assert outcomes == {201: 20, "already_recorded": 40}, outcomes
    assert call(manager, "GET", f"/quotas/{quota}")[1]["used_tonnes"] == 4


def send_the_largest_figures(manager, inspector, harvesters):
    quota, sections = set_up(manager, harvesters, "\U0001F33F" * 198, 100_000_000)
    load = dict(section_id=sections[0], landed_on=DAY, wet_kg=100_000_000, water_fraction=0)
    landing = add(harvesters[0][1], "/landings", **load)
    assert landing["current"]["dry_tonnes"] == 100_000
    add(inspector, f"/landings/{landing['id']}/corrections", reason="\U0001F33F" * 2000, water_fraction=0.9999)
    assert call(manager, "GET", f"/quotas/{quota}")[1]["used_tonnes"] == 10
    add(inspector, "/found-loads", reason="\U0001F33F" * 2000, **load)
    assert call(manager, "GET", f"/quotas/{quota}")[1]["used_tonnes"] == 100_010


def repeat_corrections(landing_ids, times):
    """Copies those landings' corrections in the database, which is far quicker than sending them."""
    columns = """landing_id, inspector_id, reason, overdraws,
        section_id, landed_on, wet_kg, water_fraction, season_id, quota_id, dry_tonnes"""
    run_sql(f"""insert into correction ({columns})
        select {columns} from generate_series(1, {times}), correction where landing_id = any(array{landing_ids})""")


def add_corrected_landings(manager, inspector, name, count, corrections_each, reason, are_found=False):
    """Returns the token of a new harvester who has just those landings, and the landings' ids."""
    id, token = add_person("harvester")
    _, sections = set_up(manager, [(id, token)], name, 1000)
    load = dict(section_id=sections[0], landed_on=DAY, wet_kg=1000, water_fraction=0.8)
    found = dict(load, harvester_id=id, reason=reason, another_load=True)
    sender, path, body = (inspector, "/found-loads", found) if are_found else (token, "/landings", load)
    ids = [add(sender, path, **body)["id"] for _ in range(count)]
    for id in ids:
        add(inspector, f"/landings/{id}/corrections", reason=reason, wet_kg=900)
    repeat_corrections(ids, corrections_each - 1)
    return token, ids


def list_a_much_corrected_landing(manager, inspector):
    token, [id] = add_corrected_landings(manager, inspector, "Tangle", 1, 12_000, "\U0001F33F" * 2000)
    status, page = call(token, "GET", "/landings")
    assert status == 200, (status, page)
    [landing] = page["items"]
    assert call(inspector, "GET", f"/landings/{id}") == (200, landing)

    corrections = read_all(token, "/corrections", f"landing_id={id}&limit=200&")
    assert landing["correction_count"] == len({correction["id"] for correction in corrections}) == 12_000
    assert landing["corrections"] == corrections[-10:]


def list_the_largest_pages(manager, inspector):
    """An emoji takes four bytes in JSON, and a control character six."""
    for name, reason in [("Sloke", "\U0001F33F" * 2000), ("Carrageen", "\x01" * 2000)]:
        token, _ = add_corrected_landings(manager, inspector, name, 200, 10, reason)
        status, page = call(token, "GET", "/landings?limit=200")
        assert status == 200, (status, page)
        reasons = [[correction["reason"] for correction in landing["corrections"]] for landing in page["items"]]
        assert reasons == [[reason] * 10] * 200


def list_the_largest_findings(manager, inspector):
    reason = "\x01" * 2000
    token, _ = add_corrected_landings(manager, inspector, "Furbelows", 200, 10, reason, are_found=True)
    id = call(token, "GET", "/me")[1]["id"]
    status, page = call(manager, "GET", f"/landings?limit=200&harvester_id={id}&source=found&from={DAY}&to={DAY}")
    assert status == 200, (status, page)
    shown = [(landing["finding"]["reason"], len(landing["corrections"])) for landing in page["items"]]
    assert shown == [(reason, 10)] * 200

    status, page = call(token, "GET", "/landings?limit=200")
    assert status == 200, (status, page)
    told = dict(inspector_id=None, reason=None, breaches=[])
    assert [landing["finding"] for landing in page["items"]] == [told] * 200
    assert call(token, "GET", f"/landings/{page['items'][0]['id']}") == (200, page["items"][0])


def revoke_in_a_rush(manager):
    """Once a revocation is answered, none of that token's waiting writes is saved, on either copy."""
    id, token = add_person("harvester")
    quota, sections = set_up(manager, [(id, token)], "Dulse", 1000)
    load = dict(section_id=sections[0], landed_on=DAY, wet_kg=1000, water_fraction=0)

    def used():
        return call(manager, "GET", f"/quotas/{quota}")[1]["used_tonnes"]

    with concurrent.futures.ThreadPoolExecutor(100) as pool:
        replies = [pool.submit(call, token, "POST", "/landings", load, n % 2) for n in range(400)]
        concurrent.futures.wait(replies, return_when=concurrent.futures.FIRST_COMPLETED)
        add(ADMIN, f"/accounts/{id}/token")
        used_by_then = used()

    outcomes = collections.Counter(reply.result()[0] for reply in replies)
    assert outcomes == collections.Counter({201: used_by_then, 401: 400 - used_by_then}), (used_by_then, outcomes)
    assert used() == used_by_then


@contextlib.contextmanager
def holding(lock):
    """Keeps that statement's lock, in a transaction of its own."""
    command = ["psql", "-XqAt", "-v", "ON_ERROR_STOP=1", os.environ["DATABASE_URL"]]
    with subprocess.Popen(command, stdin=subprocess.PIPE, stdout=subprocess.PIPE, text=True) as psql:
        print(f"begin; {lock};", file=psql.stdin, flush=True)
        assert psql.stdout.readline()
        yield


def wait_until_blocked(count, reply):
    """Waits until that many transactions are waiting for a lock. The request mustn't be answered first."""
    blocked = "select count(*) from pg_stat_activity where datname = current_database() and wait_event_type = 'Lock'"
    while int(run_sql(blocked)) < count:
        assert not reply.done(), reply.result()


def revoke_during_a_write(manager):
    """A revocation isn't answered while a write that was let in with that token has yet to be saved."""
    # It's a manager's write, since a landing's foreign key would lock the account's row anyway.
    id, token = add_person("manager")
    quota, _ = set_up(manager, [], "Sea lace", 1)

    with concurrent.futures.ThreadPoolExecutor() as pool:
        with holding(f"select id from quota where id = {quota} for update"):
            change = pool.submit(call, token, "PATCH", f"/quotas/{quota}", dict(cap_tonnes=2))
            wait_until_blocked(1, change)
            revocation = pool.submit(call, ADMIN, "DELETE", f"/accounts/{id}/token", None, 1)
            wait_until_blocked(2, revocation)

    assert (change.result()[0], revocation.result()[0]) == (200, 204)
    assert call(token, "PATCH", f"/quotas/{quota}", dict(cap_tonnes=3))[0] == 401


def send_too_much(manager, harvesters):
    """Each is refused while another writer has the turn, and whether or not its size is stated."""
    quota, sections = set_up(manager, harvesters, "Sea belt", 1)
    load = json.dumps(dict(section_id=sections[0], landed_on=DAY, wet_kg=1000, water_fraction=0.8)).encode()
    too_many = [load.ljust(size) for size in [65_537, 2_000_000, 20_000_000]]

    def declare(n):
        body = too_many[n % 3]
        return call_with_bytes(harvesters[n % 20][1], "POST", "/landings", iter([body]) if n % 2 else body, n // 2 % 2)

    with holding("select pg_advisory_xact_lock(1, 1)"), concurrent.futures.ThreadPoolExecutor(20) as pool:
        replies = list(pool.map(declare, range(60)))
    assert replies == [(413, dict(error="the request is too large"))] * 60, replies

    for body in [load.ljust(65_536), iter([load.ljust(65_536)])]:
        assert call_with_bytes(harvesters[0][1], "POST", "/landings", body)[0] == 201
    assert call(manager, "GET", f"/quotas/{quota}")[1]["used_tonnes"] == decimal.Decimal("0.4")


def misbehave(manager, harvesters):
    """Neither a client that stalls nor one that floods may keep others from their turn."""
    _, sections = set_up(manager, harvesters, "Wrack", 1)
    load = dict(section_id=sections[0], landed_on=DAY, wet_kg=1, water_fraction=0.8)
    rogue = add_person("harvester")[1]

    with socket.create_connection(("127.0.0.1", PORTS[0])) as stalled:
        head = f"POST /landings HTTP/1.1\r\nhost: 127.0.0.1\r\nauthorization: Bearer {rogue}\r\n"
        stalled.sendall(f"{head}content-type: application/json\r\ncontent-length: 99\r\n\r\n{{".encode())
        time.sleep(0.2)
        add(harvesters[0][1], "/landings", **load)

    statuses = [call(rogue, "POST", "/landings", load, 1)[0] for _ in range(1001)]
    assert statuses == [403] * 1000 + [429], collections.Counter(statuses)
    assert call_with_bytes(rogue, "POST", "/landings", b"{}".ljust(65_537), 1)[0] == 429
    assert call(harvesters[0][1], "POST", "/landings", load, 1)[0] == 201


def fill_quota(quota, harvester, each):
    """Gives each of its sections that many corrected landings, with the rules off since they take minutes."""
    columns = "section_id, landed_on, wet_kg, water_fraction, season_id, quota_id, dry_tonnes"
    charged = "section_id, landed_on, season_id, quota_id, dry_tonnes"
    tables = ["landing", "charge", "correction"]
    run_sql(f"""
        {"".join(f"alter table {table} disable trigger user;" for table in tables)}
        insert into landing (harvester_id, {columns})
        select {harvester}, section_id, '{DAY}', 1000, 0.8, season_id, quota_id, 0.2
        from generate_series(1, {each}), quota_section where quota_id = {quota};
        insert into correction (landing_id, inspector_id, reason, overdraws, {columns})
        select id, (select min(id) from account where role = 'inspector'), 'Weighed again', false,
          section_id, landed_on, 2000, 0.9, season_id, quota_id, dry_tonnes
        from landing where quota_id = {quota};
        insert into charge (landing_id, {charged}) select id, {charged} from landing where quota_id = {quota};
        {"".join(f"alter table {table} enable trigger user;" for table in tables)}
        update quota set used_tonnes = (select sum(dry_tonnes) from charge where quota_id = quota.id)
        where id = {quota};
        analyze {", ".join(tables)}""")


def delete_a_quota_beside_many_landings(manager, harvesters):
    """Deleting an unused quota is quick, and so is a declaration that has to wait for it."""
    sections = [add(manager, "/sections", name=f"Reef {n}", fallow_seasons=0)["id"] for n in range(1000)]
    terms = dict(name="Reefs", cap_tonnes=100_000, section_ids=sections)
    fill_quota(add(manager, "/quotas", season_id=1, **terms)["id"], harvesters[0][0], each=60)
    season = add(manager, "/seasons", name="Next", starts_on="2999-01-01", ends_on="2999-12-31")["id"]
    unused = add(manager, "/quotas", season_id=season, **terms)["id"]
    _, licensed = set_up(manager, harvesters, "Thongweed", 1)
    load = dict(section_id=licensed[0], landed_on=DAY, wet_kg=1000, water_fraction=0.8)

    def timed(*request):
        start = time.monotonic()
        return call(*request)[0], time.monotonic() - start

    with concurrent.futures.ThreadPoolExecutor() as pool:
        deletion = pool.submit(timed, manager, "DELETE", f"/quotas/{unused}")
        time.sleep(0.01)
        declaration = pool.submit(timed, harvesters[0][1], "POST", "/landings", load)

    outcomes = [deletion.result(), declaration.result()]
    assert [(status, seconds < 1) for status, seconds in outcomes] == [(204, True), (201, True)], outcomes
    assert call(manager, "GET", f"/quotas/{unused}")[0] == 404
    add(manager, "/quotas", season_id=season, **terms)


servers = [
    subprocess.Popen([os.environ["PROGRAM"]], env={**os.environ, "PORT": str(port), "ADMIN_TOKEN": ADMIN})
    for port in PORTS
]
try:
    wait_until_up(0)
    wait_until_up(1)
    manager, inspector = add_person("manager")[1], add_person("inspector")[1]
    harvesters = [add_person("harvester") for _ in range(20)]
    add(manager, "/seasons", name="Short", starts_on=DAY, ends_on=DAY)
    race_for_a_quota(manager, inspector, harvesters)
    race_to_count_each_load(manager, inspector, harvesters)
    send_the_largest_figures(manager, inspector, harvesters)
    list_a_much_corrected_landing(manager, inspector)
    list_the_largest_pages(manager, inspector)
    list_the_largest_findings(manager, inspector)
    revoke_in_a_rush(manager)
    revoke_during_a_write(manager)
    misbehave(manager, harvesters)
    send_too_much(manager, harvesters)
    delete_a_quota_beside_many_landings(manager, harvesters)
finally:
    for server in servers:
        server.terminate()
    for server in servers:
        server.wait()
