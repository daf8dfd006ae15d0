#!/usr/bin/env python3
"""Runs the built server with 20,000 subjects, and 16,209 gaps in each of 20 stores.

Saving the 32,020 mappings takes about a minute, so the gate doesn't run this. After `stet build`:

    PROGRAM=tmp/main PORT=8090 URL=http://127.0.0.1:8090 slow/most_gaps.py
"""
import pathlib
import sys

sys.path.insert(0, str(pathlib.Path(__file__).parent.parent / "test"))
from large_house import add_sparse_stores, call, fit_counts, last_gaps, on_new_server, screen


def check_most_gaps():
    add_sparse_stores(20000)
    assert fit_counts() == [[1601, 0, 18399]] * 20
    assert len(screen("statuses/due_counts")) == 20
    lasts = last_gaps()
    assert [(total, gap["label"]["code"]) for _, total, gap in lasts] == [(16209, "9999")] * 20

    store_id, _, gap = lasts[-1]
    category_ids = [it["id"] for it in call("categories/list", store_id=store_id)]
    call("mappings/set", store_id=store_id, subject_id=gap["subject_id"], seen=[], category_ids=category_ids)
    assert fit_counts() == [[1601, 0, 18399]] * 19 + [[1602, 0, 18398]]
    assert [total for _, total, _ in last_gaps()] == [16209] * 19 + [16208]


on_new_server(check_most_gaps)
