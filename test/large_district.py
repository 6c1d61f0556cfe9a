#!/usr/bin/env python3
"""Enters a large random district into the built server, and checks its answers against SPEC.md."""
import http.client
import json
import os
import random
import subprocess
import time
from datetime import date, timedelta

TEACHERS = int(os.environ.get("TEACHERS", 2000))
SCHOOLS = int(os.environ.get("SCHOOLS", 12))
TOKEN = "the admin's token for this script"
AS_OF = date(2027, 6, 30)
SUBJECTS = [f"subject-{n}" for n in range(30)]
DISTRICT = "/districts/city"

rng = random.Random(1)
records = {}
connection = http.client.HTTPConnection("127.0.0.1", int(os.environ["PORT"]), timeout=60)


def call(method, path, body=None):
    headers = {"authorization": f"Bearer {TOKEN}", "content-type": "application/json"}
    began = time.monotonic()
    connection.request(method, path, body and json.dumps(body, default=str), headers)
    reply = connection.getresponse()
    text = reply.read()
    assert reply.status < 300, (method, path, reply.status, text)
    if method != "PUT":
        print(f"{method} {path}: {len(text)} bytes in {time.monotonic() - began:.2f} s")
    return json.loads(text) if text.startswith(b"{") else None


def wait_until_ready():
    for _ in range(600):
        try:
            return call("GET", "/healthz")
        except OSError:
            connection.close()
            time.sleep(0.1)
    raise TimeoutError("the server didn't start")


def enter_teacher(code):
    """Returns their days of service, counted one by one, and their credentials."""
    appointments, days = [], set()
    for _ in range(rng.randint(1, 5)):
        first = date(rng.randint(1995, 2027), 9, 1)
        last = first + timedelta(rng.choice([300, 665, 1400]))
        appointments.append({"first_day": first, "last_day": last})
        days.update(range(first.toordinal(), min(last, AS_OF).toordinal() + 1))
    held = rng.sample(SUBJECTS, rng.randint(1, 4))
    records[code] = {
        "name": f"Teacher {code}",
        "lottery_number": rng.randrange(1000),
        "appointments": appointments,
        "credentials": [{"code": subject} for subject in held],
    }
    call("PUT", f"{DISTRICT}/teachers/{code}", records[code])
    return len(days), held


def enter_contract(**terms):
    tie_breakers = ["earlier_hire", "more_credentials", "lower_lottery_number"]
    contract = {"allows_displacement": True, "tie_breakers": tie_breakers, "recall_months": 24}
    call("PUT", DISTRICT, {"name": "City", "contract": {**contract, **terms}})


def enter_district():
    for subject in SUBJECTS:
        call("PUT", f"/credentials/{subject}", {"name": subject})
    enter_contract()

    days, holds, positions = {}, {}, {}
    for n in range(TEACHERS):
        days[f"t{n}"], held = enter_teacher(f"t{n}")
        holds[f"t{n}"] = set(held)
        positions[f"p{n}"] = {"requires": held[:rng.randint(1, 2)], "holder": f"t{n}"}
    for n in range(TEACHERS // 10):
        positions[f"v{n}"] = {"requires": rng.sample(SUBJECTS, rng.randint(1, 2)), "holder": None}
    for n, (code, position) in enumerate(positions.items()):
        position["school"] = f"School {n % SCHOOLS}"
        call("PUT", f"{DISTRICT}/positions/{code}", {"title": "Teacher", **position})
    return days, holds, positions


def review(**proposal):
    summary = call("POST", f"{DISTRICT}/reviews", {"effective_on": AS_OF, **proposal})
    outcomes = call("GET", f"{DISTRICT}/reviews/{summary['id']}")["comparison"]["outcomes"]
    return summary["possible_grievances"], outcomes


def latest_aggrieved():
    """Returns the teacher of each of the latest review's grievances, in the inbox's order."""
    latest = call("GET", f"{DISTRICT}/reviews")["items"][0]["id"]
    teachers, after = [], ""
    while after is not None:
        page = call("GET", f"{DISTRICT}/grievances?review_id={latest}&limit=500&after={after}")
        teachers += [one["teacher"] for one in page["items"]]
        after = page.get("next")
    return teachers


def check_own_schools(moves, fates, rank, holds, positions):
    """Nobody displaces at another school while a junior stays at theirs in a position that suits."""
    school = {one["holder"]: one["school"] for one in positions.values()}
    staying = {}
    for one in positions.values():
        if one["holder"] and one["holder"] not in fates:
            staying.setdefault(one["school"], []).append(one)
    for teacher, code in moves.items():
        if positions[code]["holder"] and positions[code]["school"] != school[teacher]:
            assert not any(
                rank[teacher] < rank[one["holder"]] and holds[teacher].issuperset(one["requires"])
                for one in staying.get(school[teacher], [])
            )


def check_own_vacancies(moves, holds, positions):
    """No chain of moves would bring anyone back to their school, and leave their seniors at theirs."""
    school = {one["holder"]: one["school"] for one in positions.values()}
    vacancies = [code for code, one in positions.items() if not one["holder"]]
    taker = {code: teacher for teacher, code in moves.items() if not positions[code]["holder"]}
    choices = {
        teacher: {code for code in vacancies if holds[teacher].issuperset(positions[code]["requires"])}
        for teacher in taker.values()
    }
    for held, teacher in taker.items():  # They're in the order of the seniority list.
        own = {code for code in choices[teacher] if positions[code]["school"] == school[teacher]}
        if held in own:
            choices[teacher] = own
            continue
        reached, pending = set(own), list(own)
        while pending:
            code = pending.pop()
            assert code in taker and code != held, (teacher, code)
            pending += choices[taker[code]] - reached
            reached |= choices[taker[code]]


def check_cuts(rank, holds, positions, own_school_first):
    """The district cuts a quarter of its positions, and lays off whoever holds them."""
    cuts = [f"p{n}" for n in range(TEACHERS // 4)]
    layoffs = [positions[code]["holder"] for code in cuts]
    grievances, outcomes = review(cuts=cuts, layoffs=layoffs)
    fates = {one["teacher"]["code"]: one["by_contract"] for one in outcomes}
    moves = {teacher: fate["position"] for teacher, fate in fates.items() if "position" in fate}
    taken = set(moves.values())
    unused = [one for code, one in positions.items() if not one["holder"] and code not in taken]
    assert grievances >= len(moves.keys() & layoffs) > 0
    assert len(taken) == len(moves) and taken.isdisjoint(cuts)
    for teacher, code in moves.items():
        assert holds[teacher].issuperset(positions[code]["requires"])
        if displaced := positions[code]["holder"]:
            assert rank[teacher] < rank[displaced] and displaced in fates
            assert not any(holds[teacher].issuperset(one["requires"]) for one in unused)

    if own_school_first:
        check_own_schools(moves, fates, rank, holds, positions)
        check_own_vacancies(moves, holds, positions)

    # It then follows the contract, which leaves only the ties to settle.
    layoffs = fates.keys() - moves.keys()
    kept_ranks = {rank[teacher] for teacher in rank.keys() - layoffs}
    grievances, outcomes = review(
        cuts=cuts,
        layoffs=sorted(layoffs),
        reassignments=[{"teacher": teacher, "position": code} for teacher, code in moves.items()],
    )
    assert grievances == sum(rank[teacher] in kept_ranks for teacher in layoffs)
    assert all(one["agrees"] for one in outcomes)


def check_recall(laid_off, holds, positions):
    """Lays off those teachers, who are in the order of the seniority list, and recalls them."""
    day, away = AS_OF + timedelta(1), {None, *laid_off}
    vacancies = [code for code, one in positions.items() if one["holder"] in away]
    declined = {teacher: rng.sample(vacancies, rng.randint(0, 2)) for teacher in laid_off}
    for teacher in laid_off:
        layoff = {"first_day": day, "declined": declined[teacher]}
        if any(one["first_day"] > day for one in records[teacher]["appointments"]):
            layoff["last_day"] = date(2027, 8, 31)  # They're due back in September.
        call("PUT", f"{DISTRICT}/teachers/{teacher}", {**records[teacher], "layoffs": [layoff]})

    def can_claim(teacher, code):
        return holds[teacher].issuperset(positions[code]["requires"]) and code not in declined[teacher]

    listed = call("GET", f"{DISTRICT}/recall?as_of={day}")["teachers"]
    assert [one["code"] for one in listed] == laid_off
    left = set(vacancies)
    for one in listed:
        if "offer" in one:
            assert can_claim(one["code"], one["offer"])
            left.remove(one["offer"])
        else:
            assert not any(can_claim(one["code"], code) for code in left)

    # Following the list leaves only ties to settle, and hiring outsiders passes over everyone.
    offers = {}
    for one in listed:
        if "offer" in one:
            offers.setdefault(one["rank"], []).append({"position": one["offer"], "teacher": one["code"]})
    hires = [hire for tied in offers.values() for hire in tied]
    assert review(effective_on=day, cuts=[], layoffs=[], hires=hires)[0] == sum(
        any(can_claim(one["code"], hire["position"]) for hire in offers.get(one["rank"], []))
        for one in listed if "offer" not in one
    )
    outsiders = [{"position": code, "teacher": None} for code in vacancies]
    assert review(effective_on=day, cuts=[], layoffs=[], hires=outsiders)[0] == sum(
        any(can_claim(teacher, code) for code in vacancies) for teacher in laid_off
    )

    # It recalls the senior half, and hires one outsider, whose place they could pass on to others.
    hires, outsider = hires[:len(hires) // 2], hires[-1]["position"]
    unmoved = {hire["teacher"]: hire["position"] for hire in hires}
    waiting, freed = [one for one in listed if one["code"] not in unmoved], [outsider]
    for code in freed:
        freed += [unmoved.pop(teacher) for teacher in list(unmoved) if can_claim(teacher, code)]
    hired = {hire["position"] for hire in hires}
    tied = {rank: [one["position"] for one in given if one["position"] in hired] for rank, given in offers.items()}
    hires.append({"position": outsider, "teacher": None})
    assert len(freed) > 1 and review(effective_on=day, cuts=[], layoffs=[], hires=hires)[0] == sum(
        any(can_claim(one["code"], code) for code in freed + tied.get(one["rank"], [])) for one in waiting
    )


def check():
    days, holds, positions = enter_district()
    listed = call("GET", f"{DISTRICT}/seniority?as_of={AS_OF}")["teachers"]
    assert {one["code"]: one["service_days"] for one in listed} == days
    assert [one["service_days"] for one in listed] == sorted(days.values(), reverse=True)
    rank = {one["code"]: one["rank"] for one in listed}

    standing = call("GET", f"{DISTRICT}/teachers/t0/standing")
    assert {one["position"]["code"] for one in standing["one_credential_short"]} == {
        code for code, one in positions.items() if len(set(one["requires"]) - holds["t0"]) == 1
    }

    for own_school_first in [False, True]:
        enter_contract(own_school_first=own_school_first)
        check_cuts(rank, holds, positions, own_school_first)

    # The largest proposals lay everyone off, with every position cut and with none.
    assert review(cuts=list(positions), layoffs=list(days), reassignments=[])[0] == 0
    assert review(cuts=[], layoffs=list(days), reassignments=[])[0] == 2 * TEACHERS
    assert latest_aggrieved() == [one["code"] for one in listed for _ in range(2)]

    # The least senior quarter are laid off, and then everyone.
    for count in [TEACHERS // 4, TEACHERS]:
        check_recall([one["code"] for one in listed[-count:]], holds, positions)

    # This is about the longest history that fits in a request.
    starts = [{"first_day": AS_OF - timedelta(n)} for n in range(2200)]
    call("PUT", f"{DISTRICT}/teachers/t0", {"name": "A", "appointments": starts, "credentials": []})
    standing = call("GET", f"{DISTRICT}/teachers/t0/standing?as_of={AS_OF}")
    assert standing["teacher"]["service_days"] == 2200

    # And these are about the most layoffs, and the most declined vacancies.
    every_other_day = [AS_OF - timedelta(2 * n) for n in range(1100)]
    for layoffs in [
        [{"first_day": day, "last_day": day} for day in every_other_day],
        [{"first_day": AS_OF, "declined": [f"p{n}" for n in range(7000)]}],
    ]:
        record = {"name": "A", "appointments": starts[-1:], "credentials": [], "layoffs": layoffs}
        call("PUT", f"{DISTRICT}/teachers/t0", record)
        standing = call("GET", f"{DISTRICT}/teachers/t0/standing?as_of={AS_OF}")
        assert standing["teacher"]["service_days"] == 2200 - len(layoffs)
        assert standing["recall_until"] == "2029-06-29"

    # With no tie breakers, everyone is tied in 1990. A quarter have left, and one teacher is kept.
    contract = {"allows_displacement": True, "tie_breakers": []}
    call("PUT", DISTRICT, {"name": "City", "contract": contract})
    leavers, layoffs = list(days)[:TEACHERS // 4], list(days)[TEACHERS // 4:-1]
    for code in leavers:
        record = {"name": "A", "leaves_on": "1990-01-01", "appointments": [], "credentials": []}
        call("PUT", f"{DISTRICT}/teachers/{code}", record)
    assert review(effective_on="1990-01-01", cuts=list(positions), layoffs=layoffs)[0] == len(layoffs)


with open("server.log", "w") as log:
    server = subprocess.Popen(
        [os.environ["PROGRAM"]], env={**os.environ, "ADMIN_TOKEN": TOKEN}, stdout=log, stderr=log
    )
    try:
        wait_until_ready()
        check()
    finally:
        connection.close()
        server.terminate()
        server.wait()
