"""Builds a copy of the program with a few changes, for what can't be done to it from outside."""
import pathlib
import shutil
import subprocess

TOP = pathlib.Path(__file__).resolve().parent.parent


def build(replaced, appended):
    """Returns the program's path. Both arguments are by file, and `replaced` has (old, new) pairs."""
    copy = pathlib.Path("copy").resolve()
    for folder in ["src", "clib"]:
        shutil.copytree(TOP / folder, copy / folder)
    shutil.copy(TOP / "package.stet", copy)
    for name, (old, new) in replaced.items():
        text = (copy / name).read_text()
        assert text.count(old) == 1, f"{name} should have {old!r} once"
        (copy / name).write_text(text.replace(old, new))
    for name, text in appended.items():
        with open(copy / name, "a") as file:
            file.write(text)
    subprocess.run(["stet", "build"], cwd=copy, check=True, timeout=300)
    return copy / "tmp/main"
