#!/usr/bin/env python3
# Fills the built server with thousands of groups, and fails if any screen's query is then slow. Each
# should take a fraction of a second, so the limit leaves room for a busy machine.
import datetime
import http.client
import json
import os
import re
import subprocess
import time
import uuid

GROUPS = 2_000  # on one plot
PLOTS = 500  # more, with one group each
REMOVED = 1_000  # groups, on one more
AWAITING = 2_000  # groups, on another, each of the most trees that are allowed
RAISED = 1_000  # groups on one more, the first of which is raised as many times
RETURNED = 200  # times, for one planting and for its group's counts, each with the longest reason
REPLACEMENTS = 200  # for that group
LIMIT_SECONDS = 5
PASSWORD = "a-long-password"


class Client:
    def __init__(self):
        self.cookie = ""

    def call(self, export, **arguments):
        connection = http.client.HTTPConnection("127.0.0.1", int(os.environ["PORT"]), timeout=60)
        connection.request("POST", f"/_calls/{export}", json.dumps(arguments), {
            "content-type": "application/json",
            "cookie": self.cookie,
            "idempotency-key": str(uuid.uuid4()),
            "origin": os.environ["URL"],
        })
        reply = connection.getresponse()
        body = reply.read()
        connection.close()
        assert reply.status == 200, f"{export} got {reply.status}: {body[:200]}"
        self.cookie = reply.getheader("set-cookie", self.cookie).split(";")[0]
        return json.loads(body)

    def call_quickly(self, export, **arguments):
        start = time.monotonic()
        result = self.call(export, **arguments)
        seconds = time.monotonic() - start
        assert seconds < LIMIT_SECONDS, f"{export} took {seconds:.1f} s"
        return result


def wait_for_log(pattern):
    for _ in range(300):
        with open("log") as log:
            if found := re.search(pattern, log.read()):
                return found
        time.sleep(0.1)
    raise AssertionError(f"the server never logged {pattern}")


def signed_in(name):
    client = Client()
    client.call("account/sign_in", email=f"{name}@example.com", password=PASSWORD)
    return client


def invite_partner(admin):
    rates = {"first": "0.50", "second": "0.75", "third": "1.25"}
    details = {"name": "Roots", "region": "", "rates": rates, "budget": "1000000000.00"}
    partner_id = admin.call("partners/add", details=details)
    admin.call(
        "people/invite", name="Ann", email="ann@example.com", role="partner", partner_id=partner_id
    )
    Client().call("reset/set_password", code=wait_for_log(r"/reset#([\w.-]+)")[1], password=PASSWORD)
    return signed_in("ann"), partner_id


def add_plot(partner, name):
    return partner.call("plots/add", details={"name": name, "place": ""})


# Returns the ids of the group and of its count, which is waiting.
def plant_and_count(partner, officer, plot_id, replaces=None, trees=100):
    planted_on = "2020-07-01" if replaces else "2020-06-01"
    planting = {"species": "Acacia", "planted_on": planted_on, "trees": trees}
    group_id = partner.call("plantings/record", plot_id=plot_id, replaces=replaces, planting=planting)
    officer.call_quickly("review/approve_planting", id=group_id, seen=0)
    count = {"birthday": "first", "counted_on": "2021-07-01", "alive": 90}
    return group_id, partner.call("counts/hand_in", group_id=group_id, count=count)


def check():
    wait_for_log("listening")
    admin = signed_in("admin")
    ann, partner_id = invite_partner(admin)
    ridge = add_plot(ann, "Ridge")
    oldest, _ = plant_and_count(ann, admin, ridge, trees=100 * GROUPS)  # with room for replacements
    for number in range(1, GROUPS):
        plant_and_count(ann, admin, ridge, replaces=oldest if number % 2 == 0 else None)

    for number in range(PLOTS):
        group_id, count_id = plant_and_count(ann, admin, add_plot(ann, f"Farm {number}"))
        admin.call("review/accept", group_id=group_id, id=count_id)

    for client in [ann, admin]:
        client.call_quickly("account/me")
        client.call_quickly("overview/summary", partner_id=None)
        assert len(client.call_quickly("plots/list")) == PLOTS + 1
        assert len(client.call_quickly("plots/one", id=ridge)["groups"]) == GROUPS
        assert len(client.call_quickly("history/of_plot", id=ridge)) == 3 * GROUPS
        assert len(client.call_quickly("payments/ledger")) == PLOTS

    assert len(admin.call_quickly("partners/list")) == 1
    assert len(admin.call_quickly("review/queue")) == GROUPS

    lines = [
        {"group_id": entry["group_id"], "birthday": "first", "amount": "45.00"}
        for entry in admin.call("payments/ledger")
    ]
    transfer = {"paid_on": "2021-08-01", "reference": "TR-1"}
    admin.call_quickly("payments/record", partner_id=partner_id, lines=lines, transfer=transfer)
    check_removals(ann)
    check_approvals(ann, admin)
    check_raises(ann, admin, partner_id)
    check_returns(ann, admin)


def check_removals(partner):
    plot_id = add_plot(partner, "Cleared")
    planting = {"species": "Acacia", "planted_on": "2020-06-01", "trees": 100}
    for _ in range(REMOVED):
        group_id = partner.call_quickly(
            "plantings/record", plot_id=plot_id, replaces=None, planting=planting
        )
        partner.call_quickly("plantings/remove", id=group_id, seen=planting)

    assert len(partner.call_quickly("history/of_plot", id=plot_id)) == 2 * REMOVED
    partner.call_quickly("plots/remove", id=plot_id, seen={"name": "Cleared", "place": ""})


def check_approvals(partner, officer):
    plot_id = add_plot(partner, "Proposed")
    planting = {"species": "Acacia", "planted_on": "2020-06-01", "trees": 10_000_000}
    for _ in range(AWAITING):
        partner.call_quickly("plantings/record", plot_id=plot_id, replaces=None, planting=planting)

    assert officer.call_quickly("account/me")["plantings_to_review"] == AWAITING
    assert partner.call_quickly("overview/summary", partner_id=None)["unapproved"] == AWAITING
    queue = officer.call_quickly("review/planting_queue")
    assert [card["twin"] for card in queue] == [2] + [1] * (AWAITING - 1)

    group_id = queue[0]["id"]
    officer.call_quickly("review/return_planting", id=group_id, seen=0, reason="Too many.")
    partner.call_quickly("plantings/send_again", id=group_id, seen=1)
    officer.call_quickly("review/approve_planting", id=group_id, seen=2)
    trees = 10_000_000 + 100 * GROUPS + 100 * (GROUPS - 1) + 90 * PLOTS
    assert float(officer.call_quickly("partners/list")[0]["funds"]["committed"]) == 2.5 * trees


def check_raises(partner, officer, partner_id):
    def set_third_rate(cents):
        was = officer.call("partners/one", id=partner_id)
        now = was | {"rates": was["rates"] | {"third": f"{cents / 100:.2f}"}}
        officer.call("partners/update", id=partner_id, change={"was": was, "now": now})
        return was["rates"], now["rates"]

    plot_id = add_plot(partner, "Growing")
    planting = {"species": "Acacia", "planted_on": str(datetime.date.today()), "trees": 100}
    for _ in range(RAISED):
        group_id = partner.call("plantings/record", plot_id=plot_id, replaces=None, planting=planting)
        officer.call("review/approve_planting", id=group_id, seen=0)

    set_third_rate(126)
    groups = officer.call_quickly("plots/one", id=plot_id)["groups"]
    for group in groups:
        officer.call_quickly("review/raise_rates", id=group["id"], seen=group["raise"])

    for step in range(1, RAISED):
        was, now = set_third_rate(126 + step)
        offer = groups[0]["raise"] | {"was": was, "now": now}
        officer.call_quickly("review/raise_rates", id=groups[0]["id"], seen=offer)

    totals = officer.call_quickly("plots/one", id=plot_id)["totals"]
    assert float(totals["attainable"]) == 251 * RAISED + (RAISED - 1)
    assert len(partner.call_quickly("history/of_plot", id=plot_id)) == 3 * RAISED + (RAISED - 1)


# The plot also gets many removed groups, and many replacements that await approval.
def check_returns(partner, officer):
    plot_id = add_plot(partner, "Disputed")
    planting = {"species": "Acacia", "planted_on": "2020-06-01", "trees": 10_000}
    reason = "é" * 1_000

    def record_and_return():
        group_id = partner.call("plantings/record", plot_id=plot_id, replaces=None, planting=planting)
        officer.call("review/return_planting", id=group_id, seen=0, reason=reason)
        return group_id

    def cards(export):
        return [card for card in officer.call_quickly(export) if card["plot_id"] == plot_id]

    for _ in range(REMOVED):
        partner.call("plantings/remove", id=record_and_return(), seen=planting)

    group_id = record_and_return()
    partner.call("plantings/send_again", id=group_id, seen=1)
    for step in range(1, RETURNED):
        officer.call("review/return_planting", id=group_id, seen=2 * step, reason=reason)
        partner.call("plantings/send_again", id=group_id, seen=2 * step + 1)

    assert len(cards("review/planting_queue")[0]["returns"]) == RETURNED
    officer.call("review/approve_planting", id=group_id, seen=2 * RETURNED)

    count = {"birthday": "first", "counted_on": "2021-06-01", "alive": 90}
    for _ in range(RETURNED):
        count_id = partner.call("counts/hand_in", group_id=group_id, count=count)
        officer.call("review/send_back", group_id=group_id, id=count_id, reason=reason)

    partner.call("counts/hand_in", group_id=group_id, count=count)
    assert len(cards("review/queue")[0]["returns"]) == RETURNED

    filling = planting | {"planted_on": "2021-07-01", "trees": 1}
    for _ in range(REPLACEMENTS):
        partner.call("plantings/record", plot_id=plot_id, replaces=group_id, planting=filling)

    assert sum(card["has_removed_return"] for card in cards("review/planting_queue")) == REPLACEMENTS


settings = {"SMTP": "log", "ADMIN_EMAIL": "admin@example.com", "ADMIN_PASSWORD": PASSWORD}
with open("log", "w") as log:
    server = subprocess.Popen(os.environ["PROGRAM"], env=os.environ | settings, stdout=log, stderr=log)
try:
    check()
finally:
    server.kill()
    server.wait()
