#!/usr/bin/env python3
"""Presses g on many counts in the built program."""
import os

from driver import summary_after


def test_grouping_many_counts():
    counts = int(os.environ.get("COUNTS", 300))
    keys = "".join(f"aCount {n}\t{n}\r" for n in range(1, counts + 1))
    # The first third are a chain, which the last count's group would lengthen.
    chained = counts // 3
    keys += "".join(f"s{n}\r{n - 1}\r" for n in range(2, chained + 1))
    summary = summary_after(keys + "gy" "py")
    linked = [line for line in summary.splitlines() if " is concurrent with " in line]
    assert linked == [
        f"  Count {n} is concurrent with Count {counts}." for n in range(chained + 1, counts)
    ], linked[:3]
    assert summary.count(" is consecutive to ") == chained - 1
    years = sum(range(1, chained + 1))
    assert summary.splitlines()[2] == f"Controlling term: {years:,} years ({years * 365:,} days)"


def test_the_question_about_300_counts_comes_within_2_seconds():
    keys = "".join(f"aCount {n} Fraud\t\t{n}\r" for n in range(1, 301)) + "s3\r2\r"
    summary = summary_after(
        keys,
        awaited=[
            ("Count 3 Fraud is consecutive to", 200, "g"),
            ("This makes 297 links.", 2, ""),
            ("2 counts can't be linked", 2, "y" "py"),
        ],
    )
    assert summary.splitlines()[2] == "Controlling term: 25 years (9,125 days)", summary[:200]
    linked = [line for line in summary.splitlines() if " is concurrent with " in line]
    assert linked == [
        f"  Count {n} Fraud is concurrent with Count 300 Fraud." for n in [1, *range(4, 300)]
    ], linked[:3]


test_grouping_many_counts()
test_the_question_about_300_counts_comes_within_2_seconds()
