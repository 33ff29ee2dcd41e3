"""What the Python scripts share. Each of them works out its own expected show."""
import os

OLD = b"last night's show"


def command(show="show", out="out", venue="venue"):
    """The command line that runs the built program on the files in the current folder."""
    options = f"--cues cues --from tour --to {venue} --swaps swaps -o {out}"
    return [os.environ["PROGRAM"], show, *options.split()]


def write(name, contents, mode="wb"):
    with open(name, mode) as file:
        file.write(contents.encode() if isinstance(contents, str) else contents)


def read(name):
    with open(name, "rb") as file:
        return file.read()


def drafts():
    return [name for name in os.listdir() if name.startswith(".")]
