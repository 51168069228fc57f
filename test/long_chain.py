#!/usr/bin/env python3
"""Builds a long chain of the largest questions on the built server, kills it, and reads it back.

It does the same with a closed question's revisions, and with the largest answers, which are moved
along the whole chain, and one of which is replaced. Then an author uses up their quota of questions."""
import http.client
import json
import os
import subprocess
import time

LINKS = int(os.environ.get("LINKS", 600))
REVISIONS = int(os.environ.get("REVISIONS", 500))


def start():
    global server, connection
    settings = {**os.environ, "MODERATOR_NAME": "mod", "MODERATOR_PASSWORD": "a long password"}
    server = subprocess.Popen([os.environ["PROGRAM"]], env=settings, stdout=subprocess.PIPE)
    assert server.stdout.readline(), "the server didn't start"
    connection = http.client.HTTPConnection("127.0.0.1", int(os.environ["PORT"]), timeout=60)


def restart():
    server.kill()
    server.wait()
    start()


def call(token, method, path, body=None, status=200):
    headers = {"content-type": "application/json"}
    if token:
        headers["authorization"] = f"Bearer {token}"
    began = time.monotonic()
    connection.request(method, path, body and json.dumps(body), headers)
    response = connection.getresponse()
    reply = response.read()
    route = method + " " + " ".join(path.split("&")[0].split("/")[1::2])
    slowest[route] = max(slowest.get(route, 0), time.monotonic() - began)
    assert response.status == status, (method, path, response.status, reply[:200])
    return json.loads(reply) if reply else None


def enter(path, name):
    return call(None, "POST", path, {"name": name, "password": "a long password"})["token"]


def ask(body, token=None, status=201):
    question = {"title": "t" * 300, "body": body, "tags": [letter * 35 for letter in "abcde"]}
    return call(token or ann, "POST", "/questions", question, status).get("id")


def answer(token, question, body="Try this."):
    path = f"/questions/{question}/answers"
    return path + "/" + call(token, "POST", path, {"body": body}, 201)["id"]


def extend_chain(last, author, body):
    """Returns the question at the chain's new end, and the path of its answer."""
    for _ in range(LINKS):
        original = ask(body, author)
        last_answer = answer(author, original)
        verdict = {"verdict": "duplicate", "of": original}
        call(moderator, "POST", f"/questions/{last}/flags", verdict, 204)
        for expert in experts:
            review = call(expert, "POST", "/reviews")
            call(expert, "POST", f"/reviews/{review['id']}/vote", verdict, 204)
        last = original
    return last, last_answer


def time_to_refuse_loop(first, last):
    began = time.monotonic()
    call(moderator, "POST", f"/questions/{last}/flags", {"verdict": "duplicate", "of": first}, 409)
    return time.monotonic() - began


def largest_text(number):
    """JSON spends six bytes on each character of the padding."""
    return {"title": str(number).ljust(300, "\x01"), "body": str(number).ljust(30_000, "\x01")}


def close_and_revise(path, author):
    """Closes the question on its second revision, and takes it on to its last."""
    call(author, "PUT", path, largest_text(2))
    call(moderator, "POST", path + "/flags", {"verdict": "unclear"}, 204)
    for expert in experts:
        review = call(expert, "POST", "/reviews")
        call(expert, "POST", f"/reviews/{review['id']}/vote", {"verdict": "unclear"}, 204)
    for number in range(3, REVISIONS + 1):
        assert call(author, "PUT", path, largest_text(number))["revision"] == number


def check_revisions(path):
    review = call(experts[0], "POST", "/reviews")
    assert review["body"] == largest_text(REVISIONS)["body"]
    assert review["closed_text"] == largest_text(2)
    numbers, cursor = [], ""
    while cursor is not None:
        page = call(moderator, "GET", f"{path}/revisions?limit=200&from={cursor}")
        for item in page["items"]:
            numbers.append(item["revision"])
            assert numbers[-1] == 1 or item["body"] == largest_text(numbers[-1])["body"]
        cursor = page["next"]
    assert numbers == list(range(REVISIONS, 0, -1))


def answers_to(question):
    items, cursor = [], ""
    while cursor is not None:
        page = call(None, "GET", f"/questions/{question}/answers?limit=200&from={cursor}")
        items += page["items"]
        cursor = page["next"]
    return items


def check_moves(first, last):
    """Moves the first question's answers, newest first. They're all older than the last's."""
    older, newer = answers_to(first), answers_to(last)
    for item in reversed(older):
        reply = call(moderator, "POST", f"/questions/{first}/answers/{item['id']}/move")
        assert reply == {"question": last}
    restart()
    assert answers_to(first) == [] and answers_to(last) == older + newer


slowest = {}
try:
    start()
    moderator = enter("/login", "mod")
    ann, di, *experts = [enter("/join", name) for name in ["ann", "di", "bo", "cy"]]

    # JSON spends six bytes on each of these.
    first = ask("\x01" * 30_000)

    # The two authors become reviewers too, so that they have no daily limit.
    for member in experts * 100 + [ann, di] * 5:
        call(moderator, "POST", answer(member, first, "\x01" * 30_000) + "/upvotes", status=204)

    last, last_answer = extend_chain(first, ann, "b" * 30_000)
    short_first = ask("b", di)
    short_last, _ = extend_chain(short_first, di, "b")
    revised = "/questions/" + ask("b", di)
    close_and_revise(revised, di)

    restart()
    assert call(None, "GET", f"/questions/{first}")["original"] == last
    assert len(call(None, "GET", "/questions?limit=200")["items"]) == 200
    assert call(None, "GET", f"/questions/{first}/answers?limit=200")["items"]
    call(ann, "DELETE", last_answer, status=409)
    check_revisions(revised)
    check_moves(first, last)
    replaced = call(ann, "PUT", last_answer, {"body": "\x02" * 30_000})
    assert replaced["body"] == "\x02" * 30_000 and answers_to(last)[-1] == replaced

    # Other writers wait while a chain is followed, so its questions' text mustn't slow that down.
    # The two take turns, and the best time of each counts, so a busy machine slows both alike.
    times = [
        (time_to_refuse_loop(first, last), time_to_refuse_loop(short_first, short_last))
        for _ in range(300)
    ]
    with_long_text, with_short_text = map(min, zip(*times))
    assert with_long_text < 2 * with_short_text, (with_long_text, with_short_text)

    for _ in range(10_000 - (LINKS + 1)):
        ask("b")
    ask("b", status=409)
    ask("b", token=moderator)
    answer(ann, last)

    server.terminate()
    assert server.wait(60) == 0
finally:
    server.kill()

for route, seconds in slowest.items():
    print(f"{seconds * 1000:6.0f} ms  {route}")
