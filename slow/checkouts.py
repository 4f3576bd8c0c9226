"""What the slow scripts share. Each is run by hand, and builds the commits that it needs."""
import contextlib
import os
import pathlib
import socket
import subprocess
import sys
import tempfile

PROJECT = pathlib.Path(__file__).resolve().parent.parent

# The scripts in test/ are given these by `stet test`.
with socket.create_server(("127.0.0.1", 0)) as probe:
    port = probe.getsockname()[1]
os.environ.update(PORT=str(port), URL=f"http://127.0.0.1:{port}")

sys.path.append(str(PROJECT / "test"))
import built_server


@contextlib.contextmanager
def scratch_folder():
    with tempfile.TemporaryDirectory() as folder:
        os.chdir(folder)
        yield


def check_out(commit):
    folder = pathlib.Path(commit).resolve()
    subprocess.run(["git", "clone", "--quiet", "--no-checkout", PROJECT, folder], check=True)
    subprocess.run(["git", "checkout", "--quiet", "--detach", commit], cwd=folder, check=True)
    return folder


def use_program(path):
    os.environ["PROGRAM"] = str(path)
