#!/usr/bin/env python3
# Runs a year-long assembly through the built server: 150 members, 12 topics and 108 talks, with
# every register marked, and then a screening of each topic and as many talks again to come. It checks
# the board's answer, the flags and what a move does to a register, and prints how long the heaviest
# calls take.
import collections, json, os, subprocess, time, urllib.request

URL = os.environ["URL"]
MEMBERS, TOPICS = 150, 12
SETTINGS = {"ADMIN_EMAIL": "office@example.com", "ADMIN_PASSWORD": "a-long-password", "SMTP": "log"}
browser = urllib.request.build_opener(
    urllib.request.HTTPCookieProcessor(), urllib.request.ProxyHandler({})
)


def call(export, **arguments):
    headers = {"content-type": "application/json", "origin": URL}
    request = urllib.request.Request(f"{URL}/_calls/{export}", json.dumps(arguments).encode(), headers)
    with browser.open(request, timeout=30) as reply:
        return json.loads(reply.read() or "null")


def timed(export, **arguments):
    start = time.monotonic()
    result = call(export, **arguments)
    print(f"{export} took {time.monotonic() - start:.3f} s")
    return result


def wait_for_server():
    for _ in range(300):
        try:
            return browser.open(f"{URL}/healthz", timeout=5).close()
        except OSError:
            time.sleep(0.1)
    raise SystemExit("the server didn't start")


# The first ten members miss every talk but those for the first viewpoint.
def add_topic(number, member_ids):
    when = {"day": "2020-02-01", "time": "10:00:00"}
    viewpoints = [{"id": id, "name": f"Viewpoint {id}"} for id in (1, 2, 3)]
    topic = {"title": f"Topic {number}", "question": "", "discussion": when, "viewpoints": viewpoints}
    topic_id = call("topics/add", details=topic)
    for viewpoint_id in (1, 2, 3) * 3:
        talk = {"topic_id": topic_id, "viewpoint_id": viewpoint_id, "starts": when, "minutes": 20}
        talk_id = call("talks/add", details={**talk, "title": "A talk", "speaker": "A speaker"})
        present = member_ids if viewpoint_id == 1 else member_ids[10:]
        call("attendance/mark_rest_present", talk_id=talk_id, member_ids=present)


# Every talk is replayed, and all but the first four members watch.
def screen_everything(topic_ids, member_ids):
    talks = call("talks/list")
    for topic_id in topic_ids:
        talk_ids = [talk["id"] for talk in talks if talk["topic_id"] == topic_id]
        starts = {"day": "2020-02-02", "time": "10:00:00"}
        details = {"topic_id": topic_id, "starts": starts, "place": "Library", "talk_ids": talk_ids}
        screening_id = call("screenings/add", details=details)
        for member_id in member_ids[4:]:
            call("watching/mark_all_begun", member_id=member_id, screening_id=screening_id)
        call("screenings/add", details={**details, "starts": {**starts, "day": "2999-01-01"}})

    for summary in timed("board/summaries"):
        assert collections.Counter(summary["standings"]) == {"one_side": 4, "caught_up": MEMBERS - 4}
    viewers = timed("watching/register", screening_id=screening_id)["viewers"]
    flags = collections.Counter((len(viewer["missed"]), len(viewer["watched"])) for viewer in viewers)
    assert flags == {(6, 0): 4, (0, 9): MEMBERS - 4}
    plan = timed("planning/plan", topic_id=topic_ids[0])
    assert plan["behind"] == plan["screenings"][1]["forecast"]["would_catch_up"] == 4
    assert len(timed("screenings/list")) == TOPICS * 2
    for topic in timed("catching_up/of_member", id=member_ids[0])["topics"]:
        assert [bool(side.get("next_replay")) for side in topic["viewpoints"]] == [False, True, True]


# Only the first four members have still missed anything, and they heard the first viewpoint.
def list_every_talk_again(member_ids):
    for talk in call("talks/list"):
        details = {key: talk[key] for key in ("topic_id", "viewpoint_id", "title", "speaker", "minutes")}
        starts = {"day": "2999-01-01", "time": "10:00:00"}
        talk_id = call("talks/add", details={**details, "starts": starts})

    registers = timed("attendance/progress")
    counts = collections.Counter((register["has_begun"], register["flagged"]) for register in registers)
    assert counts == {(True, 0): TOPICS * 9, (False, 0): TOPICS * 3, (False, 4): TOPICS * 6}
    lines = timed("attendance/register", talk_id=talk_id)["lines"]
    assert {line["member_id"] for line in lines if line["needs_this"]} == set(member_ids[:4])


# A longer talk with a link is listed, and all but the last ten members move before it's marked.
def move_and_then_mark(topic_id, member_ids):
    talk = {"topic_id": topic_id, "viewpoint_id": 2, "title": "A talk", "speaker": "A speaker"}
    starts, link = {"day": "2020-02-01", "time": "10:00:00"}, "https://assembly.example/a"
    talk_id = call("talks/add", details={**talk, "starts": starts, "minutes": 30, "transcript": link})
    timed("people/seat", ids=member_ids[:-10], table_number=999)
    timed("attendance/mark_rest_present", talk_id=talk_id, member_ids=member_ids)
    lines = call("attendance/register", talk_id=talk_id)["lines"]
    assert {line["member_id"] for line in lines if line.get("presence")} == set(member_ids[-10:])
    topics = timed("catching_up/of_member", id=member_ids[0])["topics"]
    offers = [side.get("linked_alternative") for topic in topics for side in topic["viewpoints"]]
    assert [offer["id"] for offer in offers if offer] == [talk_id]


def run_assembly():
    wait_for_server()
    call("account/sign_in", email=SETTINGS["ADMIN_EMAIL"], password=SETTINGS["ADMIN_PASSWORD"])
    roll = "\n".join(f"Member {n}, m{n}@example.com, {n // 8 + 1}" for n in range(MEMBERS))
    assert timed("people/invite_members", list=roll, joined_on="2020-02-01") == MEMBERS
    member_ids = [person["id"] for person in call("people/list") if not person["is_me"]]
    for number in range(TOPICS):
        add_topic(number, member_ids)

    summaries = timed("board/summaries")
    assert len(summaries) == TOPICS
    for summary in summaries:
        assert collections.Counter(summary["standings"]) == {"one_side": 10, "caught_up": 140}
    assert len(timed("board/discussion", topic_id=summaries[0]["topic"]["id"])["members"]) == MEMBERS
    assert len(timed("catching_up/of_member", id=member_ids[0])["topics"]) == TOPICS
    assert len(timed("attendance/progress")) == TOPICS * 9
    assert sorted(timed("reminders/unreachable")) == sorted(member_ids)
    screen_everything([summary["topic"]["id"] for summary in summaries], member_ids)
    list_every_talk_again(member_ids)
    move_and_then_mark(summaries[0]["topic"]["id"], member_ids)


with open("server.log", "w") as log:
    server = subprocess.Popen([os.environ["PROGRAM"]], env={**os.environ, **SETTINGS}, stdout=log, stderr=log)
    try:
        run_assembly()
    finally:
        server.terminate()
        server.wait()
