"""Types into the built program on a pseudo-terminal, for the scripts beside this file."""
import fcntl
import os
import pty
import select
import struct
import subprocess
import termios
import time

# Esc as some terminals spell it out, which can't be taken for Alt with the next key.
SPELLED_ESCAPE = "\x1b[27u"


def run(keys, destination, errors=None, awaited=()):
    """Returns the exit code and what was written to the terminal.

    Standard output goes to a path or a descriptor, and standard error to a file or the terminal.
    Each of `awaited` is some words, the seconds in which they're due, and the keys that follow them.
    """
    ours, theirs = pty.openpty()
    fcntl.ioctl(theirs, termios.TIOCSWINSZ, struct.pack("HHHH", 24, 80, 0, 0))
    with open(destination, "wb") as output:
        program = subprocess.Popen(
            [os.environ["PROGRAM"]],
            stdin=theirs,
            stdout=output,
            stderr=errors or theirs,
            start_new_session=True,
            preexec_fn=lambda: fcntl.ioctl(0, termios.TIOCSCTTY, 0),
        )
    os.set_blocking(ours, False)

    unsent, drawn, deadline = keys.encode(), bytearray(), time.monotonic() + 300
    awaited, since = list(awaited), time.monotonic()
    try:
        while True:
            assert time.monotonic() < deadline, "the program didn't finish"
            if awaited:
                words, seconds, reply = awaited[0]
                assert time.monotonic() < since + seconds, f"{words} took over {seconds} s"
                if words.encode() in drawn:
                    unsent, awaited, since = unsent + reply.encode(), awaited[1:], time.monotonic()
            has_ended = program.poll() is not None
            # Keys that came before the first screen would be read in line mode.
            may_type = unsent and b"Counts" in drawn and not has_ended
            readable, writable, _ = select.select([ours], [ours] if may_type else [], [], 0.1)
            if readable:
                drawn += os.read(ours, 1 << 16)
            elif has_ended:
                return program.returncode, drawn.decode()
            if writable:
                unsent = unsent[os.write(ours, unsent[:256]) :]
    finally:
        program.kill()
        os.close(ours)
        os.close(theirs)


def summary_after(keys, awaited=()):
    code, _ = run(keys, "summary.txt", awaited=awaited)
    assert code == 0, code
    with open("summary.txt", encoding="utf-8") as summary:
        return summary.read()
