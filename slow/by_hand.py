"""What the scripts in slow/ share. They need four idle cores, so the gate leaves them out. Run one
by hand, as in

    stet build && PROGRAM=$PWD/tmp/main slow/restarts.py

Importing this lets a script import the helpers in test/.
"""
import contextlib
import os
import sys
import tempfile

sys.path.insert(0, os.path.join(os.path.dirname(os.path.abspath(__file__)), "..", "test"))


@contextlib.contextmanager
def in_an_empty_folder():
    with tempfile.TemporaryDirectory() as scratch:
        os.chdir(scratch)
        yield
