#!/usr/bin/env python3
"""Tries the built program's exit codes, a summary that can't be written, and long chains."""
import os
import socket
import subprocess

from driver import SPELLED_ESCAPE, run, summary_after


def test_the_readme_example():
    summary = summary_after(
        "aRobbery\t5\r" "aAssault\t2\t6\r" "aFirearm\t3\r" "cass\rrob\r" "sfire\rass\r" "py"
    )
    assert summary.startswith(
        "SENTENCE SUMMARY\n\n"
        "Controlling term: 8 years (2,920 days)\n\n"
        "Chain 1 controls: 8 years (2,920 days)\n"
        "  ● Robbery                     5 years\n"
        "  │   with Assault  (2 years, 6 months)\n"
        "  ● then Firearm                3 years\n\n"
        "Links\n"
        "  Assault is concurrent with Robbery.\n"
        "  Firearm is consecutive to Assault.\n"
    ), summary
    assert "\x1b" not in summary, summary


def test_quitting_prints_nothing():
    for keys, expected in [("qy", 0), ("\x03y", 0), ("\x03\x03", 130), ("q\x03", 130)]:
        code, _ = run("aRobbery\t5\r" + keys, "summary.txt")
        assert code == expected and os.path.getsize("summary.txt") == 0, (keys, code)


def test_no_control_key_ends_the_program():
    # A terminal could turn these into signals, or the end of the input. Esc follows each. Ctrl-Z
    # is left out, as it suspends the program until a shell resumes it.
    keys = "".join(chr(code) + SPELLED_ESCAPE for code in range(32) if chr(code) not in "\x1a\x1b")
    assert "Controlling term: 5 years" in summary_after("aRobbery\t5\r" + keys + "py")


def closed_pipe():
    reader, writer = os.pipe()
    os.close(reader)
    return writer


def code_and_errors(keys, destination):
    with open("errors.txt", "w+", encoding="utf-8", newline="") as errors:
        code, _ = run(keys, destination, errors)
        errors.seek(0)
        return code, errors.read()


def check_summary_is_rescued(keys, destination):
    code, errors = code_and_errors(keys, destination)
    after_message = errors.partition("can't print the summary")[2].partition("\n")[2]
    assert code == 1 and after_message == summary_after(keys), (code, errors[:200])


def test_a_summary_that_cannot_be_written_goes_to_standard_error():
    keys = "aCount 1 Robbery\t5\r" "aCount 2 Assault\t2\r" "aCount 3 Firearm\t10\r" "py"
    code, errors = code_and_errors(keys, "summary.txt")
    assert code == 0 and "SENTENCE SUMMARY" not in errors, (code, errors)
    check_summary_is_rescued(keys, closed_pipe())
    if os.path.exists("/dev/full"):
        check_summary_is_rescued(keys, "/dev/full")

    # Standard error is usually the terminal, where the summary has to outlast the screen.
    code, drawn = run(keys, closed_pipe())
    assert code == 1 and "can't print the summary" in drawn, (code, drawn[-200:])
    assert drawn.replace("\r\n", "\n").endswith("\n" + summary_after(keys)), drawn[-200:]


def test_a_summary_that_is_cut_short_goes_whole_to_standard_error():
    # A pipe would grow to hold the summary. This socket can't, and its reader leaves partway.
    reader, writer = socket.socketpair()
    writer.setsockopt(socket.SOL_SOCKET, socket.SO_SNDBUF, 1024)
    with subprocess.Popen(["head", "-n", "1"], stdin=reader, stdout=subprocess.DEVNULL):
        reader.close()
        pasted_name = "\x1b[200~" + "Théft " * 5_000 + "\x1b[201~"
        check_summary_is_rescued(f"a{pasted_name}\t5\r" "py", writer.detach())


def test_a_long_chain_of_the_longest_terms():
    counts, most = int(os.environ.get("COUNTS", 300)), 2**32 - 1
    keys = "".join(f"aCount {n}\t{most}\t{most}\t{most}\r" for n in range(1, counts + 1))
    keys += "".join(f"s{n}\r{n - 1}\r" for n in range(2, counts + 1))
    # This link would close the chain into a ring.
    keys += f"s1\r{counts}\r" + SPELLED_ESCAPE
    summary = summary_after(keys + "py")
    each = counts * most
    parts = [(each + each // 12, "years"), (each % 12, "months"), (each, "days")]
    words = ", ".join(f"{number:,} {unit}" for number, unit in parts if number)
    days = each * 365 + each * 365 // 12 + each
    assert summary.splitlines()[2] == f"Controlling term: {words} ({days:,} days)", summary[:200]
    assert summary.count(" is consecutive to ") == counts - 1


def test_a_long_chain_of_life_terms_with_the_longest_parts_to_serve():
    counts, most = int(os.environ.get("COUNTS", 300)), 2**32 - 1
    keys = "".join(f"aCount {n}\tlife\t\t\t\t{most}\r" for n in range(1, counts + 1))
    keys += "".join(f"s{n}\r{n - 1}\r" for n in range(2, counts + 1))
    summary = summary_after(keys + f"t{most}\r" "py")
    years = counts * most
    assert summary.splitlines()[2:6] == [
        f"Controlling term: {years:,} years ({years * 365:,} days)",
        f"With nothing suspended: {counts:,} life terms",
        f"Credit for time served: {most:,} days",
        f"Left to serve: {years * 365 - most:,} days",
    ], summary[:300]
    assert summary.count(f": life imposed; {most:,} years to serve.") == counts


test_the_readme_example()
test_quitting_prints_nothing()
test_no_control_key_ends_the_program()
test_a_summary_that_cannot_be_written_goes_to_standard_error()
test_a_summary_that_is_cut_short_goes_whole_to_standard_error()
test_a_long_chain_of_the_longest_terms()
test_a_long_chain_of_life_terms_with_the_longest_parts_to_serve()
