#!/usr/bin/env python3
"""Runs the built server with 5,000 subjects, 10,000 books and 20 stores of 2,000 categories each.

It checks the answers at that size, and prints how long each screen's query takes. Then it
times large moves of a subject's books, on a server that has the sample, and the screens that
count gaps. slow/most_gaps.py does that with a larger tree.
"""
import json
import os
import subprocess
import tempfile
import time
import urllib.request
import uuid

URL = os.environ["URL"]
CHIEF = {"email": "chief@example.com", "password": "a-long-password"}
opener = urllib.request.build_opener(
    urllib.request.ProxyHandler({}), urllib.request.HTTPCookieProcessor()
)


def call(export, **arguments):
    headers = {"Content-Type": "application/json", "Origin": URL, "Idempotency-Key": uuid.uuid4().hex}
    request = urllib.request.Request(f"{URL}/_calls/{export}", json.dumps(arguments).encode(), headers)
    with opener.open(request, timeout=60) as reply:
        return json.loads(reply.read() or "null")


def timed(export, **arguments):
    started = time.monotonic()
    result = call(export, **arguments)
    print(f"{export}: {(time.monotonic() - started) * 1000:.0f} ms")
    return result


def wait_for_server():
    for _ in range(300):
        try:
            return opener.open(f"{URL}/healthz", timeout=5).close()
        except OSError:
            time.sleep(0.1)
    raise SystemExit("the server didn't start")


def add_subjects():
    """Subject 1234 is beneath 123, which is beneath 12, which is beneath 1."""
    rows = "\n".join(f"{n}\t主题{n}\tSubject {n}\t{n // 10 or ''}" for n in range(1, 5001))
    timed("pasting/add_subjects", rows=rows)
    return {int(node["label"]["code"]): node["id"] for node in timed("subjects/outline")}


def add_store(code, subject_ids):
    """Maps subjects 10 to 39, each to the category with the same number."""
    label = {"code": code, "name": code, "english": ""}
    store_id = call("stores/add", settings={"label": label, "cap": 2, "specialist_ids": []})
    rows = "\n".join(f"{n}\t分类{n}" for n in range(2000))
    call("pasting/add_categories", store_id=store_id, rows=rows)
    ids = {int(it["label"]["code"]): it["id"] for it in call("categories/list", store_id=store_id)}
    for n in range(10, 40):
        call("mappings/set", store_id=store_id, subject_id=subject_ids[n], seen=[], category_ids=[ids[n]])
    return store_id


def check_house():
    call("account/sign_in", **CHIEF)
    subject_ids = add_subjects()
    store_ids = [add_store(f"S{n}", subject_ids) for n in range(20)]

    book = [subject_ids[n] for n in [4999, 1234, 1235, *range(20, 37)]]
    answers = timed("lookup/answer", subject_ids=book)["stores"]
    assert len(answers) == 20
    for answer in answers:
        filings = [(it["category"]["label"]["code"], it["is_borrowed"]) for it in answer["filings"]]
        assert filings == [("12", True), ("20", False)], filings

    for store in timed("coverage/by_store"):
        counts = [store["coverage"][fit] for fit in ("exact", "borrowed", "unmapped")]
        assert counts == [30, 3300, 1670], counts

    assert timed("lookup/suggest", typed="主题9")[0]["label"]["code"] == "9"
    assert len(timed("categories/suggest", store_id=store_ids[0], typed="分类")) == 50
    assert len(timed("spreadsheet/of_store", store_id=store_ids[0]).splitlines()) == 5001

    timed("stores/delete", id=store_ids[0], seen=timed("stores/contents", id=store_ids[0]))
    assert len(call("stores/list")) == 19


def check_long_mapping():
    """The longest mapping, in a very large store, mustn't stall the lookups, which every store shares."""
    ids = {int(node["label"]["code"]): node["id"] for node in call("subjects/outline")}
    label = {"code": "LONG", "name": "Long", "english": ""}
    store_id = call("stores/add", settings={"label": label, "cap": 2, "specialist_ids": []})
    call("pasting/add_categories", store_id=store_id, rows="\n".join(f"{n}\t分类" for n in range(20000)))
    category_ids = [it["id"] for it in call("categories/list", store_id=store_id)][:50]
    timed("mappings/set", store_id=store_id, subject_id=ids[1], seen=[], category_ids=category_ids)

    started = time.monotonic()
    answer = timed("lookup/answer", subject_ids=[ids[n] for n in range(100, 120)])["stores"][0]
    assert time.monotonic() - started < 8, "the lookup stalled"
    assert [it["category"]["id"] for it in answer["filings"]] == category_ids[:2]
    assert [it["id"] for it in answer["over_cap"]] == category_ids[2:]


def check_revised_list():
    """Every row of a long paste differs from what's saved, in all three of its other columns."""
    rows = "\n".join(f"{n}\t新主题{n}\tNew subject {n}\tX" for n in range(1, 5001))
    tally = timed("pasting/add_subjects", rows=rows)
    assert [it["row"] for it in tally["differences"]] == [n for n in range(1, 5001) for _ in range(3)]


def isbn_for(serial):
    start = f"9787{serial:08}"
    return start + str(-sum(int(digit) * (3 if at % 2 else 1) for at, digit in enumerate(start)) % 10)


def screen(export, **arguments):
    """A screen should take under a second. The bound leaves room for a slow or busy machine."""
    started = time.monotonic()
    result = timed(export, **arguments)
    assert time.monotonic() - started < 3, f"{export} is too slow"
    return result


def check_books():
    """Each book has 20 subjects. All but the last two get nothing, so the cap saves no work."""
    rows = []
    for n in reversed(range(10000)):
        codes = [4000 + (n + 37 * i) % 1000 for i in range(18)] + [1000 + n % 1000, 2000 + n % 2000]
        rows.append("\t".join([isbn_for(n), f"书名 {n}", *map(str, codes)]))
    assert timed("pasting/add_books", rows="\n".join(rows))["added"] == 10000
    add_store("S20", {int(it["label"]["code"]): it["id"] for it in call("subjects/outline")})
    store_ids = [it["id"] for it in call("stores/list")]
    assert {it["count"] for it in screen("statuses/due_counts")} == {10000}

    for store_id in store_ids:
        for first in range(0, 10000, 2000):
            is_watched = (store_id, first) == (store_ids[-1], 8000)
            batch_id = (timed if is_watched else call)("batches/make", store_id=store_id)
            if is_watched:
                assert screen("batches/open", store_id=store_id)["size"] == 2000
                lines = screen("batches/file", store_id=store_id, batch_id=batch_id).splitlines()
                assert [line[:13] for line in lines[1::2]] == [isbn_for(n) for n in range(8000, 10000)]
            (timed if is_watched else call)("batches/confirm", store_id=store_id, seen=batch_id)

    store_id = store_ids[0]
    category = next(it for it in call("categories/list", store_id=store_id) if it["label"]["code"] == "12")
    call("categories/set_retired", store_id=store_id, seen=category, is_retired=True)
    due = {it["store_id"]: it["count"] for it in screen("statuses/due_counts")}
    assert [due[it] for it in store_ids] == [1000] + [0] * 19

    query = {"search": "", "filter": "status:changed", "sort": "", "page": 1, "page_size": 50}
    first_row = screen("statuses/of_store", store_id=store_id, query=query)["page"]["rows"][0]
    assert first_row["standing"] == {"status": "changed", "sent": ["12", "22"], "today": ["22"]}
    assert screen("books/page", query={**query, "search": "书名 9876"})["total"] == 1
    book = screen("statuses/of_book", isbn=isbn_for(200))["book"]
    timed("books/delete", seen=book)
    timed("stores/delete", id=store_id, seen=screen("stores/contents", id=store_id))


def check_deepest_tree():
    """Moves the 1,111 subjects of branch 1, which has four levels, as far down as they can go."""
    call("pasting/add_subjects", rows="D1\t深" + "".join(f"\nD{n}\t深\t\tD{n - 1}" for n in range(2, 17)))
    nodes = {node["label"]["code"]: node for node in call("subjects/outline")}
    seen = {"label": nodes["1"]["label"], "parent_id": None}
    moved = {**seen, "parent_id": nodes["D16"]["id"]}
    timed("subjects/update", id=nodes["1"]["id"], change={"was": seen, "now": moved})
    assert max(node["depth"] for node in call("subjects/outline")) == 19
    assert len(timed("coverage/by_store")) == 20


def check_moves():
    """Moves 2,000 books that have one subject each, and then 10,000 that have 20 with the longest names."""
    call("account/sign_in", **CHIEF)
    call("sample/load")
    ids = {node["label"]["code"]: node["id"] for node in call("subjects/outline")}
    call("pasting/add_books", rows="\n".join(f"{isbn_for(n)}\t书名 {n}\tA3" for n in range(2000)))
    started = time.monotonic()
    timed("book_moves/move", from_id=ids["A3"], to_id=ids["A2"], seen=2000)
    assert time.monotonic() - started < 2, "the move is too slow"
    assert [call("subjects/one", id=ids[code])["book_count"] for code in ("A2", "A3")] == [2000, 0]

    others = [f"L{n}" for n in range(19)]
    call("pasting/add_subjects", rows="\n".join(f"{code}\t{'长' * 200}\t{'l' * 200}" for code in others))
    rows = ("\t".join([isbn_for(n), f"书名 {n}", *others, "A12"]) for n in range(2000, 12000))
    call("pasting/add_books", rows="\n".join(rows))
    assert screen("subjects/one", id=ids["A12"])["book_count"] == 10000
    timed("book_moves/move", from_id=ids["A12"], to_id=ids["A13"], seen=10000)

    entries = screen("history/newest", before=None)["entries"]
    assert len(entries) == 3
    query = {"search": "", "filter": "", "sort": "", "page": 200, "page_size": 50}
    books = screen("history/books_in", id=entries[0]["id"], query=query)["books"]
    assert (books["total"], books["rows"][-1]["isbn"]) == (10000, isbn_for(11999))
    assert [it["code"] for it in books["rows"][-1]["after"]] == [*others, "A13"]


def add_sparse_stores(size):
    """Adds subjects 1 to `size`, and 20 stores that each map every tenth from a fifth of the way on."""
    call("account/sign_in", **CHIEF)
    rows = "\n".join(f"{n}\t中国主题{n}\tSubject {n}\t{n // 10 or ''}" for n in range(1, size + 1))
    call("pasting/add_subjects", rows=rows)
    ids = {int(node["label"]["code"]): node["id"] for node in call("subjects/outline")}
    for at in range(20):
        label = {"code": f"S{at:02}", "name": f"S{at:02}", "english": ""}
        store_id = call("stores/add", settings={"label": label, "cap": 2, "specialist_ids": []})
        category_id = call("categories/add", store_id=store_id, label=label)
        for n in range(size // 5, size + 1, 10):
            call("mappings/set", store_id=store_id, subject_id=ids[n], seen=[], category_ids=[category_id])


def fit_counts():
    measured = screen("coverage/by_store")
    return [[it["coverage"][fit] for fit in ("exact", "borrowed", "unmapped")] for it in measured]


def last_gaps():
    """Returns each store's id, its number of gaps, and the last of them."""
    query = {"search": "", "filter": "", "sort": "", "page": 2000, "page_size": 10}
    pages = {it["id"]: screen("coverage/gap_page", store_id=it["id"], query=query) for it in call("stores/list")}
    return [(store_id, page["total"], page["rows"][-1]["gap"]) for store_id, page in pages.items()]


def check_many_gaps():
    """Then 15,000 more subjects beneath 100 give each store that many more gaps."""
    add_sparse_stores(5000)
    assert fit_counts() == [[401, 0, 4599]] * 20
    for _, total, gap in last_gaps():
        assert (total, gap["label"]["code"], gap["is_whole_branch"], gap["size"]) == (4069, "9", True, 111)

    call("pasting/add_subjects", rows="\n".join(f"T{n}\t中国主题{n}\tSubject {n}\t100" for n in range(15000)))
    assert fit_counts() == [[401, 0, 19599]] * 20
    assert [total for _, total, _ in last_gaps()] == [19069] * 20
    assert len(screen("statuses/due_counts")) == 20


def on_new_server(*checks):
    with tempfile.TemporaryDirectory() as data:
        settings = {"DATA": data, "ADMIN_EMAIL": CHIEF["email"], "ADMIN_PASSWORD": CHIEF["password"]}
        server = subprocess.Popen([os.environ["PROGRAM"]], env={**os.environ, **settings})
        try:
            wait_for_server()
            for check in checks:
                check()
        finally:
            server.terminate()
            server.wait()


if __name__ == "__main__":
    on_new_server(check_house, check_books, check_long_mapping, check_revised_list, check_deepest_tree)
    on_new_server(check_moves)
    on_new_server(check_many_gaps)
