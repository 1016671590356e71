#!/usr/bin/env python3
"""Fills the built server with a large team, kills it, and checks the lists after a restart."""
import concurrent.futures
import contextlib
import http.client
import json
import os
import random
import subprocess
import tempfile
import threading
import time

PEOPLE, CREDENTIALS, TOLD_EACH, LEAVERS = 200, 500, 20, 10
PORT = int(os.environ["PORT"])
LOGIN = {"email": "lead@example.com", "password": "only-for-this-test"}
SECOND_LOGIN = LOGIN | {"email": "second-lead@example.com"}
headers = {"content-type": "application/json", "origin": f"http://127.0.0.1:{PORT}"}


def call(name, /, **arguments):
    with contextlib.closing(http.client.HTTPConnection("127.0.0.1", PORT, timeout=60)) as server:
        server.request("POST", f"/_calls/{name}", json.dumps(arguments), headers)
        reply = server.getresponse()
        body = reply.read()
    assert reply.status == 200, (name, reply.status, body)
    if cookie := reply.getheader("set-cookie"):
        headers["cookie"] = cookie.split(";")[0]
    return json.loads(body)


def timed(name, /, **arguments):
    start = time.monotonic()
    result = call(name, **arguments)
    print(f"{name}: {1000 * (time.monotonic() - start):.0f} ms")
    return result


@contextlib.contextmanager
def running_server(folder, lead=LOGIN):
    settings = {"DATA": folder, "ADMIN_EMAIL": lead["email"], "ADMIN_PASSWORD": lead["password"], "SMTP": "log"}
    server = subprocess.Popen([os.environ["PROGRAM"]], env=os.environ | settings, stderr=subprocess.DEVNULL)
    try:
        for _ in range(600):
            with contextlib.suppress(ConnectionError):
                call("account/is_set_up")
                break
            time.sleep(0.1)
        yield
    finally:
        server.kill()
        server.wait()


def fill(rng):
    """Returns the leavers, and for each credential, who knows it and who has access."""
    call("account/sign_in", **LOGIN)
    keeper_id = call("account/me")["id"]
    for n in range(PEOPLE):
        call("people/invite", name=f"Engineer {n}", email=f"e{n}@example.com", role="engineer")
    people = [person["id"] for person in call("people/list") if not person["is_me"]]

    knows, has_access = {}, {}
    for n in range(CREDENTIALS):
        details = {"name": f"Key {n}", "purpose": "", "impact": "normal"}
        key = call("credentials/add", details=details, keeper_id=keeper_id)
        earlier, current = rng.sample(people, TOLD_EACH), rng.sample(people, TOLD_EACH)
        call("keeper/hand_over", id=key, version=1, people=earlier)
        call("keeper/record_replacement", id=key, version=1)
        call("keeper/hand_over", id=key, version=2, people=current)
        knows[key], has_access[key] = set(current), set(earlier + current)

    leavers = set(people[:LEAVERS])
    for leaver in leavers:
        call("departures/record", id=leaver)
    return leavers, knows, has_access


def check(leavers, knows, has_access):
    exposed = {key for key in knows if knows[key] & leavers}
    assert {entry["id"] for entry in timed("credentials/list") if entry["status"] == "exposed"} == exposed
    assert {it["entry"]["id"] for it in timed("ledgers/needing_work") if it["exposed_to"]} == exposed
    assert sum(person["known_count"] for person in timed("people/list")) == CREDENTIALS * (TOLD_EACH + 1)

    leaver = min(leavers)
    to_replace = timed("checklists/for_person", id=leaver)["to_replace"]
    listed = {it["entry"]["id"]: {person["id"] for person in it["will_need"]} for it in to_replace}
    assert listed == {key: has_access[key] - leavers for key in knows if leaver in knows[key]}


@contextlib.contextmanager
def reading(names):
    """Repeats these queries meanwhile, each in a thread, and fails if one ever goes unanswered."""
    is_over = threading.Event()

    def read(name):
        while not is_over.is_set():
            call(name)

    with concurrent.futures.ThreadPoolExecutor(len(names)) as pool:
        readers = [pool.submit(read, name) for name in names]
        try:
            yield
        finally:
            is_over.set()
        for reader in readers:
            reader.result()


def change_under_readers():
    """A scene can't show a query that reads the store twice, but a server on several cores does."""
    keeper_id = call("account/me")["id"]
    with reading(["people/list"] * 4 + ["colleagues/everyone", "credentials/list", "ledgers/needing_work"]):
        for n in range(150):
            call("people/invite", name=f"Newcomer {n}", email=f"n{n}@example.com", role="engineer")
        newcomers = [it["id"] for it in call("colleagues/everyone") if it["name"].startswith("Newcomer")]
        for newcomer in newcomers[5:]:
            call("people/withdraw", id=newcomer)
        for n, newcomer in enumerate(newcomers[:5]):
            key = call("credentials/add", details={"name": f"New key {n}"}, keeper_id=keeper_id)
            call("keeper/hand_over", id=key, version=1, people=[newcomer])
            call("departures/record", id=newcomer)
            call("keeper/record_replacement", id=key, version=1)
    assert len(call("people/list")) == 1 + PEOPLE + 5


def come_and_go(leavers, knows, rounds=60):
    """Someone who knows every credential leaves and returns many times, and then all are retired."""
    lead_id = call("account/me")["id"]
    rover = next(it["id"] for it in call("colleagues/everyone") if it["name"] == f"Engineer {PEOPLE - 1}")
    assert rover not in leavers
    for key in knows:
        call("keeper/hand_over", id=key, version=2, people=[rover])
    for _ in range(rounds):
        call("departures/record", id=rover)
        call("departures/bring_back", id=rover)

    timed("departures/record", id=rover)
    cleared = timed("checklists/for_person", id=rover)["cleared_by_return"]
    assert {entry["id"] for entry in cleared} == {key for key in knows if not knows[key] & leavers}
    timed("departures/bring_back", id=rover)
    newest = timed("departures/lines", id=rover)
    assert len(newest) == 100 and newest[0]["number"] == 2 * rounds + 1

    leaver = min(leavers)
    known = {key for key in knows if leaver in knows[key]}
    assert {it["entry"]["id"] for it in timed("checklists/for_person", id=leaver)["to_replace"]} == known
    for key in knows:
        call("keeper/retire", id=key, version=2)
    assert {it["entry"]["id"] for it in timed("checklists/for_person", id=leaver)["settled"]} == known
    retired = timed("checklists/for_person", id=lead_id)["own_retirements"]
    assert {it["entry"]["id"] for it in retired} == set(knows)


def fill_vault(chain=20):
    """The whole team knows one vault, with a chain below one of the credentials in it.

    Returns the people, the vault, and all that's inside it, with the chain last.
    """
    call("account/sign_in", **LOGIN)
    keeper_id = call("account/me")["id"]
    for n in range(PEOPLE):
        call("people/invite", name=f"Engineer {n}", email=f"e{n}@example.com", role="engineer")
    people = [person["id"] for person in call("people/list") if not person["is_me"]]
    vault, *inside = [
        call("credentials/add", details={"name": f"Key {n}"}, keeper_id=keeper_id)
        for n in range(1 + CREDENTIALS + chain)
    ]

    call("keeper/hand_over", id=vault, version=1, people=people)
    for n, key in enumerate(inside):
        call("storage/store_in", id=key, holder_id=vault if n < CREDENTIALS else inside[n - 1])
    return people, vault, inside


def leave_knowing_vault(people, vault, inside):
    def checklist():
        parts = timed("checklists/for_person", id=people[0])
        return [{it["entry"]["id"] for it in parts[name]} for name in ["to_replace", "could_have_read", "settled"]]

    assert len(timed("storage/one", id=vault)["opens"]) == len(inside) == 520
    timed("departures/record", id=people[0])
    assert checklist() == [{vault}, set(inside), set()]
    assert {it["id"] for it in timed("credentials/list") if it["status"] == "at_risk"} == set(inside)
    to_do = {it["entry"]["id"]: [holder["id"] for holder in it["replace_first"]] for it in timed("ledgers/needing_work")}
    assert len(to_do) == 521 and to_do[inside[0]] == [vault] and to_do[inside[-1]] == [inside[-2]]
    assert [it["known_count"] for it in timed("people/list") if it["presence"] == "left"] == [521]
    timed("departures/bring_back", id=people[0])
    call("departures/record", id=people[0])

    # Only what's replaced after its holders is dealt with.
    timed("keeper/record_replacement", id=vault, version=1)
    for key in reversed(inside[CREDENTIALS - 1 :]):
        call("keeper/record_replacement", id=key, version=1)
    assert checklist() == [set(), set(inside) - {inside[CREDENTIALS - 1]}, {vault, inside[CREDENTIALS - 1]}]

    for key in inside:
        call("keeper/record_replacement", id=key, version=call("credentials/one", id=key)["version"])
    assert checklist() == [set(), set(), {vault, *inside}]

    # This is the largest change, since the whole team can then read every new version.
    timed("keeper/hand_over", id=vault, version=2, people=people[1:])
    timed("keeper/hand_over_late", id=vault, version=2, person_id=people[0])
    timed("keeper/retire", id=vault, version=2)
    timed("keeper/restore", id=vault)
    timed("storage/take_out", id=inside[0], holder_id=vault)
    timed("storage/store_in", id=inside[0], holder_id=vault)
    assert checklist() == [{vault}, set(inside), set()]


def see_readers(people, vault, inside):
    """A page names the whole team, to a lead and to a keeper who is only an engineer."""
    def check_pages(is_partial):
        for key in [inside[0], inside[-1]]:
            shown = timed("ledgers/one", id=key)["readers"]
            assert sorted(it["person"]["id"] for it in shown["people"]) == sorted(people)
            assert shown["is_partial"] == is_partial
            assert all((it.get("since") is None) == is_partial for it in shown["people"])

    keeper_id = call("account/me")["id"]
    call("account/sign_in", **SECOND_LOGIN)
    check_pages(is_partial=False)
    safe = call("credentials/add", details={"name": "Safe"}, keeper_id=call("account/me")["id"])
    call("people/set_role", id=keeper_id, role="engineer")
    call("account/sign_in", **LOGIN)
    check_pages(is_partial=False)

    # The second lead can then read everything too, which is not for this keeper to see.
    call("storage/store_in", id=vault, holder_id=safe)
    check_pages(is_partial=True)


def empty_vault_and_leave(people, vault, inside):
    """The keeper, who invited the whole team, takes everything out of the vault and leaves."""
    keeper_id = call("account/me")["id"]
    for key in inside[:CREDENTIALS]:
        call("storage/take_out", id=key, holder_id=vault)
    assert {it["id"] for it in timed("storage/taken_out", id=vault)} == set(inside[:CREDENTIALS])

    call("account/sign_in", **SECOND_LOGIN)
    timed("departures/record", id=keeper_id)
    links = {it["id"]: it["link"] for it in timed("invitations/made_by", id=keeper_id)}
    assert links == {person: "ended" for person in people[1:]}


with tempfile.TemporaryDirectory() as data:
    with running_server(data):
        expected = fill(random.Random(1))
    with running_server(data):
        check(*expected)
        change_under_readers()
        come_and_go(*expected[:2])

with tempfile.TemporaryDirectory() as data:
    with running_server(data):
        expected = fill_vault()
    with running_server(data):
        leave_knowing_vault(*expected)
    with running_server(data, SECOND_LOGIN):
        see_readers(*expected)
        empty_vault_and_leave(*expected)
