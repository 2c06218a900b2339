#!/usr/bin/env python3
# Gives two of the script, the drawing, the errors and the film one file, by every kind of name. That
# has to be refused, and change nothing in the folder. The same names for two files have to be accepted.
# An output whose name ends in .pen has to be refused too, however the script comes.
import itertools
import os
import subprocess
import tempfile
from subprocess import PIPE

SCRIPT = "wait 100\ndown\nup\n"
NAMES = ["{}", "./{}", "folder/../{}", "here/{}", "{}.link", "{}.hard"]
ROLES = ["script", "standard input", "--drawing", "--errors", "--film"]


def contents():
    files = {}
    for name in filter(os.path.isfile, os.listdir()):
        with open(name, "rb") as file:
            files[name] = file.read()
    return files


def play(names, exists):
    """Runs in a new folder, with a name for some roles. Returns the code and what files changed."""
    os.chdir(tempfile.mkdtemp(dir=top))
    os.mkdir("folder")
    os.symlink(".", "here")
    for name in ["a", "b"]:
        os.symlink(name, name + ".link")
        if exists:
            with open(name, "w") as file:
                file.write(SCRIPT)
            os.link(name, name + ".hard")

    command = [os.environ["PROGRAM"]]
    for role, name in names.items():
        command += {"script": [name], "standard input": []}.get(role, [role, name])

    before = contents()
    if "standard input" in names:
        with open(names["standard input"]) as script:
            result = subprocess.run(command, stdin=script, capture_output=True)
    else:
        result = subprocess.run(command, input=SCRIPT.encode(), capture_output=True)
    return result.returncode, {name for name, _ in contents().items() ^ before.items()}


def is_refused_as_pen(command):
    """Runs a shell command beside a.pen, with a standard input that stays open and empty."""
    os.chdir(tempfile.mkdtemp(dir=top))
    os.mkdir("folder")
    with open("a.pen", "w") as file:
        file.write(SCRIPT)

    before = contents()
    with subprocess.Popen(command, shell=True, stdin=PIPE, stdout=PIPE, stderr=PIPE) as run:
        code, printed, errors = run.wait(timeout=30), run.stdout.read(), run.stderr.readlines()
    return (code, printed, len(errors), contents()) == (2, b"", 1, before) and b".pen" in errors[0]


top = os.getcwd()
wrong = []
for roles in itertools.combinations(ROLES, 2):
    for first, second, exists in itertools.product(NAMES, NAMES, [True, False]):
        has_script = not roles[0].startswith("--")
        if not roles[1].startswith("--") or not exists and (has_script or "hard" in first + second):
            continue

        same = dict(zip(roles, [first.format("a"), second.format("a")]))
        if play(same, exists) != (2, set()):
            wrong.append((same, exists))

        apart = dict(zip(roles, [first.format("a"), second.format("b")]))
        code, changed = play(apart, exists)
        if code != 0 or {name[0] for name in changed} != ({"b"} if has_script else {"a", "b"}):
            wrong.append((apart, exists))

assert not wrong, f"{len(wrong)} cases went wrong, such as {wrong[0]} and {wrong[-1]}"

WAYS = ["cat a.pen | {}", "{} <> a.pen", "{} < a.pen", "{} a.pen", "{} missing", "echo hop | {}", "{}"]
PEN_NAMES = ["a.pen", "folder/../a.pen", "new.pen", "a.csv.pen", ".pen", "missing/a.pen"]
for option in ROLES[2:]:
    others = " ".join(f"{other} {other[2:]}" for other in ROLES[2:] if other != option)
    for way, name in itertools.product(WAYS, PEN_NAMES):
        command = way.format(f'"$PROGRAM" {others} {option} {name}')
        assert is_refused_as_pen(command), command

    for name in ["a.pen.csv", "open", "a.pens", "a.PEN"]:
        assert play({option: name}, exists=False) == (0, {name}), (option, name)
