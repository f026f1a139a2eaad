"""How the Python scripts in this folder run the built program, $PROGRAM."""
import os
import re
import subprocess
import time

PROGRAM = os.environ["PROGRAM"]


def run(*words, exit_code=0, **options):
    """Runs a command to its end, and checks its exit code. The options are subprocess.run's."""
    options = {"stdout": subprocess.PIPE, "stderr": subprocess.PIPE, **options}
    done = subprocess.run([PROGRAM, *words], encoding="utf-8", **options)
    assert done.returncode == exit_code, (words, done.returncode, done.stderr)
    return done


def output_of(*words):
    return run(*words).stdout


def start(*words):
    """Starts a command with a pipe for each of its streams."""
    pipes = {"stdin": subprocess.PIPE, "stdout": subprocess.PIPE, "stderr": subprocess.PIPE}
    return subprocess.Popen([PROGRAM, *words], encoding="utf-8", **pipes)


def kill_after(seconds, *words):
    """Returns whether the command finished before it could be killed."""
    child = subprocess.Popen([PROGRAM, *words], stdout=subprocess.DEVNULL, stderr=subprocess.DEVNULL)
    time.sleep(seconds)
    child.kill()
    assert child.wait() in (0, -9), (words, child.returncode)
    return child.returncode == 0


def number_after(label, text):
    return int(re.search(label + r":? (-?\d+)", text).group(1))
