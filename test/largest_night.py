#!/usr/bin/env python3
"""Takes the built server through its largest night: eight towns, each with 100 dishes that have
the longest names, for a crew of 40. The order is placed, each of its town's prices is corrected,
and all but one of those dishes sell out. It and its changes then have to outlast the server's being
killed."""
import http.cookiejar
import json
import os
import subprocess
import time
import urllib.request
import uuid

URL = os.environ["URL"]
ADMIN = {"email": "admin@example.com", "password": "a-long-password"}
browser = urllib.request.build_opener(
    urllib.request.HTTPCookieProcessor(http.cookiejar.CookieJar()), urllib.request.ProxyHandler({})
)


def call(export, **arguments):
    headers = {"Content-Type": "application/json", "Origin": URL, "Idempotency-Key": uuid.uuid4().hex}
    request = urllib.request.Request(f"{URL}/_calls/{export}", json.dumps(arguments).encode(), headers)
    with browser.open(request, timeout=30) as reply:
        return json.load(reply)


def start_server():
    settings = {"ADMIN_EMAIL": ADMIN["email"], "ADMIN_PASSWORD": ADMIN["password"], "SMTP": "log"}
    server = subprocess.Popen([os.environ["PROGRAM"]], env=os.environ | settings)
    for _ in range(300):
        try:
            browser.open(f"{URL}/healthz", timeout=5).close()
            return server
        except OSError:
            time.sleep(0.1)
    server.kill()
    raise SystemExit("the server didn't start")


def largest_listing(number):
    menu = [
        {"id": i, "name": f"{i:03}" + "🌮" * 77, "price": 999 - i, "labels": ["vegan", "halal"]}
        for i in range(100)
    ]
    # This is 9:30 UTC all year, which is the latest that a town can close.
    return {
        "town": f"Town {number}", "restaurant": "🌪" * 60, "phone": "",
        "last_orders": "02:30", "zone": "arizona", "menu": menu,
    }


def plan_and_choose():
    for number in range(39):
        call("people/invite", name=f"Chaser {number}", email=f"c{number}@example.com", role="crew")
    ids = [call("towns/add", listing=largest_listing(number)) for number in range(8)]
    call("towns/update", id=ids[0], change={"was": largest_listing(0), "now": largest_listing(9)})
    for town_id in ids[1:]:
        call("picks/set", town_id=town_id, dish=largest_listing(0)["menu"][0] | {"labels": ["nut_free"]})
    vegetarian = {"note": "", "fallback": {"labels": ["vegetarian"]}}
    call("crew/set_preferences", change={"was": {"note": ""}, "now": vegetarian})

    board = call("planning/board")
    assert [len(plan["town"]["unfed"]) for plan in board["towns"]] == [39] * 8
    assert [len(plan["warnings"]) for plan in board["towns"]] == [0] + [1] * 7
    call("orders/choose", seen=board["towns"][0]["choice"])
    return board["night"]


def place_correct_and_sell_out(night):
    ticket = call("ticket/for_night", night=night)
    assert [line["dish"][:3] for line in ticket["lines"]] == ["099"] and ticket["total"] == 900
    edition = {key: ticket["live_town"][key] for key in ["night", "order_id", "is_placed"]}
    call("orders/set_placed", seen=edition | {"revision": ticket["revision"]}, is_placed=True)

    # This turns the prices around, but the marks still have to go by those that were chosen with.
    for dish in largest_listing(0)["menu"]:
        seen = {"dish": dish["name"], "price": dish["price"], "corrections": 0}
        seen |= {key: ticket["live_town"][key] for key in ["night", "order_id"]}
        call("prices/correct", seen=seen, price=800 + dish["id"])
    assert call("ticket/for_night", night=night)["total"] == 899

    for dish in largest_listing(0)["menu"][:0:-1]:
        mark = {"town_id": ticket["town"]["id"], "dish": dish["name"], "is_sold_out": True}
        effect = call("marks/preview", mark=mark)
        assert len(effect["moves"]) == 1 and len(effect["unfed"]) == 39
        call("marks/confirm", seen=effect)


def main():
    # The built server goes by the real clock, and the towns mustn't close halfway through.
    seconds_left_tonight = (10 * 3600 - time.time()) % 86400
    if seconds_left_tonight < 31 * 60:
        with open(os.environ["SKIP_FILE"], "w") as reason:
            reason.write("No town can be open between 9:30 and 10:00 UTC. Run this again after that.")
        return

    server = start_server()
    try:
        call("account/sign_in", **ADMIN)
        night = plan_and_choose()
        place_correct_and_sell_out(night)
        server.kill()
        server.wait()
        server = start_server()
        ticket = call("ticket/for_night", night=night)
        assert ticket["live_town"]["town"] == "Town 9" and len(ticket["live_town"]["missing"]) == 39
        assert [line["dish"][:3] for line in ticket["lines"]] == ["000"] and ticket["total"] == 800
        assert [line["dish"][:3] for line in ticket["changes"]["to_cancel"]] == ["099"]
        added = [{"dish": line["dish"], "eaters": line["eaters"]} for line in ticket["lines"]]
        assert ticket["changes"]["to_add"] == added and len(ticket["town"]["sold_out"]) == 99
    finally:
        server.kill()
        server.wait()


main()
