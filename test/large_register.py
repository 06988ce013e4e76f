#!/usr/bin/env python3
"""Fills the built server with a decade of a small journal's papers, and reads each screen's data."""
import datetime
import http.cookiejar
import json
import os
import subprocess
import time
import urllib.error
import urllib.request

MANUSCRIPTS = 600
URL = os.environ["URL"]
browser = urllib.request.build_opener(
    urllib.request.ProxyHandler({}), urllib.request.HTTPCookieProcessor(http.cookiejar.CookieJar())
)


def call(route, **arguments):
    request = urllib.request.Request(
        f"{URL}/_calls/{route}", json.dumps(arguments).encode(), {"content-type": "application/json"}
    )
    with browser.open(request, timeout=60) as reply:
        return json.loads(reply.read() or "null")


def wait_for_server():
    for _ in range(300):
        try:
            return browser.open(f"{URL}/healthz", timeout=5).close()
        except OSError:
            time.sleep(0.1)
    raise SystemExit("the server didn't start")


def invite(name, role):
    call("people/invite", name=name, email=f"{name}@example.com", role=role)
    return next(person["id"] for person in call("people/list") if person["name"] == name)


def slip(number):
    return call("register/slip", number=number, is_authors_copy=False)["sheet"]


def add_paper(start, author, editor, reviewers):
    """It takes 40 days: 4 with the office, 6 with the editor and 30 with the reviewers."""
    why = {"reason": "found_in_email"}
    heading = {"title": f"The paper of {start}", "author_ids": [author]}
    number = call("manuscripts/enter", heading=heading, on=str(start), why=why)
    for day, new in [
        (2, {"kind": "assigned", "editor_id": editor}),
        (5, {"kind": "sent_for_review", "reviewer_ids": reviewers}),
        (25, {"kind": "reported", "seat": 1}),
        (35, {"kind": "reported", "seat": 2}),
        (38, {"kind": "decided", "decision": "accept"}),
        (40, {"kind": "letter_sent", "decision": "accept"}),
    ]:
        new["on"] = str(start + datetime.timedelta(day))
        call("handovers/record", seen=slip(number)["summary"]["edition"], new=new, why=why)


def timed(name, **arguments):
    began = time.monotonic()
    result = call(name, **arguments)
    print(f"{name}: {time.monotonic() - began:.3f} s")
    return result


def save_largest_sets(author, editor, reviewer):
    """Twenty sets of 50 lines, all of one day, and then one that moves 50 of those."""
    why = {"reason": "found_in_email", "note": "n" * 1000}
    heading = {"title": "The long slip", "author_ids": [author]}
    number = call("manuscripts/enter", heading=heading, on="2020-01-01", why=why)
    assigning = {"kind": "assigned", "on": "2020-01-02", "editor_id": editor}
    call("handovers/record", seen=slip(number)["summary"]["edition"], new=assigning, why=why)

    def save(touches, send):
        shown = send("sets/preview", number=number, touches=touches)
        assert shown["change_count"] == 50 and "fits" in shown["outcome"]
        send("sets/save", seen=shown["edition"], touches=touches, why=why)

    lines = [{"kind": kind, "on": "2020-01-03", "reviewer_id": reviewer} for kind in ["sent_for_review", "declined"]]
    for _ in range(20):
        save([{"line": {"added": at}, "act": {"add": lines[at % 2]}} for at in range(50)], call)
    save([{"line": {"entry": at}, "act": {"move_below": {"entry": 1002}}} for at in range(52, 2, -1)], timed)

    moved = timed("register/slip", number=number, is_authors_copy=True)["sheet"]["lines"][-50:]
    assert [line["entry_number"] for line in moved] == list(range(1003, 1053))
    assert all(line["is_only_moved"] and line["by"] == "The office" for line in moved)
    return number


def mend_long_slip(number, author, editor, reviewer):
    """A repeat and a reviewer's listing are refused, and its first editor is listed once corrected."""
    why = {"reason": "wrong_person"}

    def write(route, **arguments):
        try:
            return timed(route, seen=slip(number)["summary"]["edition"], why=why, **arguments)
        except urllib.error.HTTPError as refusal:
            return json.load(refusal)["message"]

    def listing(other):
        return write("manuscripts/amend", heading={"title": "The long slip", "author_ids": [author, other]})

    me = next(person["id"] for person in call("people/list") if not person["may_change"])
    assigning = {"kind": "assigned", "on": "2020-01-03", "editor_id": me}
    assert write("handovers/record", new=assigning) is None
    assert write("handovers/record", new=assigning) == "They were already its editor."
    assert write("corrections/strike", entry_number=1053) is None
    assert "strike it out first" in listing(reviewer) and "strike it out first" in listing(editor)
    assert write("corrections/correct", entry_number=2, correction={"on": "2020-01-02", "editor_id": me}) is None
    assert listing(editor) is None


def send_many(author, editor, reviewers):
    """Two hundred papers go out for review, half of them long ago and half today."""
    why = {"reason": "found_in_email"}
    for index in range(200):
        heading = {"title": f"Waiting paper {index}", "author_ids": [author]}
        number = call("manuscripts/enter", heading=heading, on="2021-01-01", why=why)
        for new in [
            {"kind": "assigned", "on": "2021-01-02", "editor_id": editor},
            {"kind": "sent_for_review", "on": "2021-01-03" if index % 2 else None, "reviewer_ids": reviewers},
        ]:
            call("handovers/record", seen=slip(number)["summary"]["edition"], new=new, why=why)


def figures(ids, address=""):
    sent = {it["id"]: it for it in timed("directory/workloads", is_for_sample=False, address=address)}
    return [(sent[id]["out"], sent[id]["overdue"]) for id in ids]


def check():
    wait_for_server()
    call("account/sign_in", email="office@example.com", password="a-long-password")
    author, editor = invite("ann", "member"), invite("ed", "editor")
    reviewers = [invite("rae", "member"), invite("sol", "member")]
    for index in range(MANUSCRIPTS):
        add_paper(datetime.date(2012, 1, 1) + datetime.timedelta(6 * index), author, editor, reviewers)

    rows = timed("register/list")["rows"]
    assert len(rows) == MANUSCRIPTS
    assert all(row["charged"] == {"office": 4, "editor": 6, "reviewers": 30, "author": 0} for row in rows)
    assert timed("months/report")["years"][-1] == 2012

    mend_long_slip(save_largest_sets(author, editor, reviewers[0]), author, editor, reviewers[0])
    assert [(row["manuscripts"], row["days"]) for row in timed("months/report", year=2012)["editors"]] == [(61, 349)]

    send_many(author, editor, reviewers)
    assert figures(reviewers) == [(200, 100), (200, 100)]

    # Once the office has submitted a paper, its list is read off all the other slips.
    una = invite("una", "member")
    assert len(timed("people/list")) == 6
    call("manuscripts/submit", title="The office's own", co_authors="")
    short = {person["id"] for person in timed("people/list")}
    assert len(short) == 5 and una not in short
    assert timed("directory/find", address="Una@Example.com")["id"] == una
    assert figures([reviewers[0], una], address="Una@Example.com") == [(200, 100), (0, 0)]


settings = {
    "ADMIN_EMAIL": "office@example.com",
    "ADMIN_PASSWORD": "a-long-password",
    "SMTP": "log",
    "DATA": "data",
}
with open("server.log", "w") as log:
    server = subprocess.Popen([os.environ["PROGRAM"]], env=os.environ | settings, stdout=log, stderr=log)
    try:
        check()
    finally:
        server.terminate()
        server.wait()
