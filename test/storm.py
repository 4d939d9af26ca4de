#!/usr/bin/env python3
"""Plays a whole typhoon against the built program, $PROGRAM, with real pipes and a real kill.

The script knows which devices are really broken. It plays the customers, some of whom never answer,
and one crew. In the end, every broken device has to have been found and every ticket closed.
"""
import datetime, json, os, random, signal, subprocess

random.seed(1)
signal.alarm(120)

parent, kind = {}, {}


def add(name, what, above):
    parent[name], kind[name] = above, what
    return name


for line in (add(f"L{n}", "line", "") for n in range(2)):
    for fuse in (add(f"{line}F{n}", "fuse", line) for n in range(4)):
        for transformer in (add(f"{fuse}T{n}", "transformer", fuse) for n in range(5)):
            for n in range(30):
                add(f"{transformer}C{n}", "customer", transformer)

with open("network.csv", "w") as file:
    file.write("id,kind,parent\n" + "".join(f"{n},{kind[n]},{parent[n]}\n" for n in parent))

# The line hides a fuse and a transformer, and the fuse hides another transformer.
broken = {"L0", "L0F1", "L0F1T3", "L0F2T0", "L1F3"}
customers = [name for name in parent if kind[name] == "customer"]
# Nobody on one working transformer can be reached.
reachable = {c for c in customers if random.random() < 0.8 and parent[c] != "L0F3T4"}
now = datetime.datetime(2020, 11, 1, tzinfo=datetime.timezone.utc)


def has_power(name):
    return name == "" or name not in broken and has_power(parent[name])


def start():
    command = [os.environ["PROGRAM"], "network.csv", "desk", "--pace", "1ms", "--wait", "1s"]
    return subprocess.Popen(command, stdin=subprocess.PIPE, stdout=subprocess.PIPE, text=True)


def send(event):
    worker.stdin.write(json.dumps(event) + "\n")
    worker.stdin.flush()


def report(what, **place):
    global now
    now += datetime.timedelta(seconds=1)
    send({"type": what, **place, "at": now.isoformat()})


def visit(ticket):
    device = ticket["device"]
    send({"type": "assign", "ticket": ticket["ticket"], "crew": "Alpha"})
    visited.append(device)
    if device in broken:
        broken.remove(device)
        report("repaired", device=device)
    else:
        assert has_power(device), f"the crew was sent to {device}, below the real fault"
        report("live", device=device)


worker = start()
for customer in customers:
    if customer in reachable and not has_power(customer) and random.random() < 0.25:
        report("off", customer=customer)
send({"type": "list"})

seen, visited, checks, is_listing, was_killed = {}, [], 0, True, False
while True:
    notice = json.loads(worker.stdout.readline())
    if notice["seq"] in seen:
        assert seen[notice["seq"]] == notice, "a repeated notice has changed"
        continue
    assert notice["seq"] == len(seen) + 1, "a notice is missing"
    seen[notice["seq"]] = notice

    if notice["type"] == "check":
        checks += 1
        if notice["customer"] in reachable:
            report("on" if has_power(notice["customer"]) else "off", customer=notice["customer"])
    elif notice["type"] == "listed":
        is_listing = False
        tickets = notice["tickets"]
        if not tickets:
            break
        # The crew waits for the checks to end, and then takes the largest ticket.
        if all(ticket["status"] == "out" for ticket in tickets):
            if len(visited) == 1 and not was_killed:
                worker.kill()
                worker.wait()
                worker, was_killed = start(), True
            visit(max(tickets, key=lambda ticket: ticket["customers"]))
    if not is_listing:
        is_listing = True
        send({"type": "list"})

worker.stdin.close()
assert worker.wait() == 0 and was_killed
assert not broken, f"never found: {broken}"
assert sorted(visited) == ["L0", "L0F1", "L0F1T3", "L0F2T0", "L0F3T4", "L1F3"], visited
print(f"{len(visited)} visits and {checks} checks: {' '.join(visited)}")
