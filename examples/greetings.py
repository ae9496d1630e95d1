#!/usr/bin/env python3
"""A test module for snaprun."""
import sys


def snapshot(text):
    content = text.encode()
    sys.stdout.flush()
    sys.stdout.buffer.write(b"\x1esnapshot %d\n%s\x1e" % (len(content), content))
    sys.stdout.buffer.flush()


def greet(*names):
    return "\n".join(f"Hello, {name}!" for name in names)


def greets_one_person():
    snapshot(greet("Ada"))
    snapshot(greet("Zoë"))


def greets_a_crowd():
    snapshot(greet("Ada", "Grace"))


TESTS = {"greets one person": greets_one_person, "greets a crowd": greets_a_crowd}

if sys.argv[1] == "--list":
    print("\n".join(TESTS))
else:
    TESTS[sys.argv[2]]()
