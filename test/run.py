#!/usr/bin/env python3
# Runs the built server, for what a simulation can't show: real sockets, many clients and the
# largest requests. PROGRAM is its path, and PORT is a free port.
import json
import os
import socket
import subprocess
import time
from concurrent.futures import ThreadPoolExecutor
from contextlib import ExitStack
from itertools import chain

PORT = int(os.environ["PORT"])
MAX_LINE = 1 << 20
MAX_BODY = 256 << 10


def request(verb, argument):
    return f"{verb} {json.dumps(argument, separators=(',', ':'))}\n"


def start(fields, body, version=1, output="text"):
    template = {"version": version, "output": output, "fields": fields, "body": body}
    return request("template", template) + f"switch {version}\n"


def exchange(text, timeout=50):
    """Sends all of the text before it reads anything, as a simple client would."""
    with socket.create_connection(("127.0.0.1", PORT), timeout=timeout) as client:
        client.sendall(text.encode())
        client.shutdown(socket.SHUT_WR)
        return [json.loads(line) for line in client.makefile("rb")]


def outcomes(text):
    return [reply.get("reason", reply["type"]) for reply in exchange(text)]


def check_batch(team, count):
    """Every record is answered once, in order, by the version on its side of the marker."""
    fields = {"name": "text", "bills": "list"}
    wording = "Please pay promptly. " * 20
    text, expected = [], []
    for version in (1, 2):
        text.append(start(fields, f"{team} v{version} {{name}}: {{bills}}. {wording}", version))
        for _ in range(count // 2):
            number = len(expected) + 1
            name = f"Customer {number}" if number % 10 else None
            text.append(request("record", {"name": name, "bills": ["gas", "water", "x" * 80]}))
            letter = f"{team} v{version} {name}: gas, water, and {'x' * 80}. {wording}"
            expected.append((number, version, letter if name else None))

    answers = [reply for reply in exchange("".join(text)) if "record" in reply]
    assert [(it["record"], it["version"], it.get("text")) for it in answers] == expected


def check_large_batch():
    check_batch("one", 100_000)


def check_many_clients():
    with ThreadPoolExecutor(10) as pool:
        list(pool.map(lambda team: check_batch(team, 1000), range(40)))


def check_cut_off_lines():
    ready = start({"a": "text"}, "{a}")
    assert outcomes(ready + 'record {"a":"x"}')[2:] == ["invalid"]
    assert outcomes(ready + "record " + "x" * (3 * MAX_LINE))[2:] == ["invalid"]
    assert outcomes(ready + "switch 1")[2:] == ["halted"]


def check_largest_records():
    size = MAX_LINE - len('record {"a":""}')
    longest = request("record", {"a": "&" * size})
    assert exchange(start({"a": "text"}, "{a}" * 4) + longest)[2]["text"] == "&" * (4 * size)
    assert outcomes(start({"a": "text"}, "{a}", output="html") + longest)[2] == "too_large"

    items = request("record", {"a": ["x"] * (MAX_LINE // 4 - 10)})
    assert exchange(start({"a": "list"}, "{a}") + items)[2]["text"].endswith("x, x, and x")


def check_largest_templates():
    room = MAX_BODY - 20
    crowded = "{a}" * (room // 3)
    records = request("record", {"a": "x"}) + request("record", {"a": "x" * room}) + "record {}\n"
    revised = "".join(start({"a": "text"}, crowded, version) for version in (1, 2, 3))
    assert outcomes(revised + records)[6:] == ["letter", "too_large", "missing"]
    assert len(exchange(start({}, crowded))[0]["mistakes"]) == 100
    assert outcomes(start({"a": "flag"}, "{if a}" * (room // 6))) == ["refused", "halted"]

    address = "{address}\n" + "{a}\n" * (room // 4) + "{end}"
    revised = "".join(start({"a": "text?"}, address, version, "html") for version in (1, 2, 3))
    assert exchange(revised + "record {}\n")[6]["text"] == ""

    names = [f"f{n}" for n in range(33_000)]
    wide = start(dict.fromkeys(names, "text"), "".join(f"{{{name}}}" for name in names))
    replies = exchange(wide + "record {}\n" + request("record", dict.fromkeys(names, "x")))
    assert replies[2]["missing"] == names and replies[3]["text"] == "x" * len(names)


def check_largest_addresses():
    room = MAX_BODY - 60
    records = request("record", {}) + request("record", {"a": "x"})

    def letters(lines):
        ready = start({"a": "text?"}, "{address}\n" + lines + "{end}", output="html")
        return [reply["text"] for reply in exchange(ready + records)[2:]]

    # Partners are as far apart as they can be, or have to be looked for among many names.
    nested = "<b>" * (room // 7) + "</B>" * (room // 7)
    strays = "".join(f"<a{n}></b{n}>" for n in range(room // 17))
    unclosed = "<b>" * (room // 3)
    for tag in ("{a}", "{if a}{a}{end}"):
        for wording, remains in ((nested, ""), (strays, strays), (unclosed, unclosed)):
            assert letters(f"{wording}{tag}<br>\n") == [remains, f"{wording}x<br>\n"]

        count = room // len(f"<p>{tag}\n")
        assert letters(f"<p>{tag}\n" * count) == ["<p>" * count, "<p>x\n" * count]


def check_largest_nested_html():
    room = MAX_BODY - 200

    def outcome(body):
        return outcomes(start({"a": "text"}, body + "{a}", output="html"))[0]

    # After an <svg>, the content of each of these is scanned again.
    names = ["noscript", "noframes", "noembed", "iframe", "xmp"]
    before = "<title><textarea><svg><![CDATA[>" + "".join(f"<{name}>" for name in names)
    after = "".join(f"</{name}>" for name in reversed(names)) + "]]>"
    assert outcome(before + "<b>" * (room // 3) + after) == "accepted"
    assert outcome("<![CDATA[>" * (room // 13) + "]]>" * (room // 13)) == "refused"
    assert outcome("<!--[if a]>" * (room // 11) + "-->") == "refused"
    assert outcome("<noscript>" * (room // 21) + "</noscript>" * (room // 21)) == "refused"


def check_largest_refusals():
    """Finding which rule each of these lines broke means reading on to the end of the body."""
    for line, rule in (("<a b\n", "on one line"), ("<a href={a}\n", "in an address")):
        body = "{address}\n" + line * ((MAX_BODY - 20) // len(line)) + ">\n{end}"
        mistakes = exchange(start({"a": "text"}, body, output="html"))[0]["mistakes"]
        assert [it["line"] for it in mistakes] == list(range(2, 102))
        assert all(it["message"].endswith(rule) for it in mistakes)


def check_largest_tables():
    fields = {"t": {"no": "text", "due": "money"}}
    rows = [{"no": str(n).ljust(480, "x"), "due": "999999999999.99"} for n in range(2000)]
    ready = start(fields, "{each t}{t.no} {t.due} of {total t.due}\n{end}")
    text = "".join(f"{row['no']} 999,999,999,999.99 of 1,999,999,999,999,980.00\n" for row in rows)
    replies = exchange(ready + request("record", {"t": rows}) * 10)
    assert [reply["text"] for reply in replies[2:]] == [text] * 10

    spoiled = request("record", {"t": rows[:-1] + [{"due": "1,200"}]})
    assert exchange(ready + spoiled)[2]["message"].startswith('"t[2000].due": ')

    names = [f"c{n}" for n in range(17_000)]
    wide = {"t": dict.fromkeys(names, "money")}
    ready = start(wide, "".join(f"{{total t.{name}}}" for name in names[:15_000]))
    replies = exchange(ready + request("record", {"t": [dict.fromkeys(names, "1")] + [{}] * 1999}))
    assert replies[0]["unused"] == [f"t.{name}" for name in names[15_000:]]
    assert replies[2]["missing"] == [f"t[2].{name}" for name in names[:15_000]]

    long = "t" * 200_000
    ready = start({long: dict.fromkeys(names, "text")}, f"{{count {long}}}")
    assert outcomes(ready + "record {}\n") == ["refused", "halted", "no_template"]


def check_largest_links():
    room = MAX_BODY - 60

    def ready(body):
        return start({"a": "text", "t": {"url": "text"}}, body, output="html")

    # There are as many links as can be, or a link's tag is as long as it can be.
    link = '<a href="{a}">'
    records = request("record", {"a": "tel:1"}) + request("record", {"a": "data:x"})
    for body in (link * (room // len(link)), '<a href="{a}"' + " b" * (room // 2) + ">"):
        replies = exchange(ready(body) + records)
        assert replies[2]["text"] == body.replace("{a}", "tel:1")
        assert replies[3]["reason"] == "invalid"

    assert outcomes(ready('<a href="{a}"' * (room // 13))) == ["refused", "halted"]

    longest = "https://pay.example/".ljust(MAX_LINE - 50, "x")
    padded = "java" + " " * (MAX_LINE - 50) + "script:pay()"
    broken = longest + "\nx"
    records = "".join(request("record", {"a": url}) for url in (longest, padded, broken))
    replies = exchange(ready(link * 4) + records)
    assert replies[2]["text"] == f'<a href="{longest}">' * 4
    assert [reply["reason"] for reply in replies[3:]] == ["invalid", "invalid"]

    rows = [{"url": f"https://pay.example/{n}?".ljust(500, "x")} for n in range(2000)]
    spoiled = rows[:-1] + [{"url": "javascript:pay()"}]
    records = request("record", {"t": spoiled}) + request("record", {"t": rows})
    replies = exchange(ready('{each t}<a href="{t.url}">{end}') + records)
    assert replies[2]["message"].startswith("t[2000].url ")
    assert replies[3]["text"] == "".join(f'<a href="{row["url"]}">' for row in rows)


def check_slowest_letters():
    """Parts that give nothing never reach a letter's limit, so each is visited in every row."""
    room = MAX_BODY - 60
    record = request("record", {"t": [{"a": "1"}] * 2000})
    test = "{if negative total t.a}x{end}"
    for passage in (test * (room // len(test)), "\n{address}\n" + "\n" * room + "{end}\n"):
        ready = start({"t": {"a": "money"}}, "{each t}" + passage + "{end}")
        assert exchange(ready + record, timeout=120)[2]["text"] == ""


def fill_server(text):
    """Sends the text on one connection after another, until the server says that it's full.

    Only then do the clients read past their first reply. Returns the types of each one's replies.
    """
    with ExitStack() as held:
        admitted = []
        while len(admitted) < 20:
            client = held.enter_context(socket.create_connection(("127.0.0.1", PORT), timeout=50))
            client.sendall(text.encode())
            replies = map(json.loads, held.enter_context(client.makefile("rb")))
            first = next(replies)
            if first == {"type": "closed", "reason": "full"}:
                return [[reply["type"] for reply in replies] for replies in admitted]

            admitted.append(chain([first], replies))

    assert False, "the server never filled"


def check_full_server():
    """Whoever is let in is served in full, even with two large templates and 16 MiB of records."""
    fields = {"a": "text?", "n": "count", "long": "text"}
    records = request("record", {"n": 1, "long": "x" * (MAX_LINE - 50)}) * 16
    expected = ["accepted", "switched", "accepted"] + ["letter"] * 16 + ["closed"]
    for unit in ("\n", "x\n", "{a}\n", "<b>{a}\n", "{n}", "{plural n||}", "{if a}x{end}\n"):
        body = "{long}\n{address}\n" + unit * ((MAX_BODY - 30) // len(unit)) + "\n{end}"
        revision = {"version": 2, "output": "html", "fields": fields, "body": body}
        text = start(fields, body, output="html") + request("template", revision) + records
        served = fill_server(text + "end\n")
        assert served and all(types == expected for types in served)


def check_full_server_with_tables():
    """The same holds if the records are all rows, which take the most memory for their size."""
    tables = [f"t{n}" for n in range(64)]
    fields = dict.fromkeys(tables, {"a": "count"})
    records = request("record", dict.fromkeys(tables, [{"a": 1}] * 2000)) * 16
    body = "{each t0}" + "x" * 2000 + "{end}\n{address}\n" + "\n" * (MAX_BODY - 2100) + "{end}"
    revision = {"version": 2, "output": "text", "fields": fields, "body": body}
    served = fill_server(start(fields, body) + request("template", revision) + records + "end\n")
    expected = ["accepted", "switched", "accepted"] + ["letter"] * 16 + ["closed"]
    assert served and all(types == expected for types in served)


def run_checks(memory, *checks):
    command = [os.environ["PROGRAM"], "--listen", f"127.0.0.1:{PORT}"]
    settings = {**os.environ, "STET_MEMORY": memory}
    with subprocess.Popen(command, stdout=subprocess.PIPE, env=settings) as server:
        try:
            assert server.stdout.readline().startswith(b"listening")
            for check in checks:
                began = time.monotonic()
                check()
                print(f"{check.__name__}: {time.monotonic() - began:.2f} s")
        finally:
            server.terminate()

    assert server.returncode == 0


run_checks(
    "8G",
    check_large_batch,
    check_many_clients,
    check_cut_off_lines,
    check_largest_records,
    check_largest_templates,
    check_largest_addresses,
    check_largest_nested_html,
    check_largest_refusals,
    check_largest_tables,
    check_largest_links,
    check_slowest_letters,
)
run_checks("1G", check_full_server, check_full_server_with_tables)
