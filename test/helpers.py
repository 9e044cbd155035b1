"""What the scripts share: making files, and running the built program on them."""
import os
import subprocess


def put(path, contents=b"", size=None):
    """Makes a file and its folders. With `size`, what follows `contents` is a hole."""
    os.makedirs(os.path.dirname(path) or ".", exist_ok=True)
    with open(path, "wb") as file:
        file.write(contents)
        if size is not None:
            file.truncate(size)


def survey(*arguments, timeout=50):
    """Returns the report of a run, which has to find that some lesson isn't ready."""
    command = [os.environ["PROGRAM"], *arguments]
    run = subprocess.run(command, capture_output=True, text=True, timeout=timeout)
    assert (run.returncode, run.stderr) == (1, ""), (run.returncode, run.stderr)
    return run.stdout
