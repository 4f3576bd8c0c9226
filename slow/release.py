#!/usr/bin/env python3
"""Releases the last commit as README.md says to, and starts that server on an empty folder.

It can take ten minutes, so the gate doesn't run it.
"""
import re
import subprocess
import urllib.request

from checkouts import built_server, check_out, scratch_folder, use_program

with scratch_folder():
    project = check_out("HEAD")
    steps = (project / "README.md").read_text().split("## Putting it online")[1]
    command = re.search(r"`(stet release.*?)`", steps)[1]
    subprocess.run(command.split(), cwd=project, check=True)

    use_program(project / "out/main")
    page = built_server.with_server(lambda: urllib.request.urlopen(built_server.URL).read().decode())
    assert "Sign in" in page and 'type="password"' in page, page
    print(f"`{command}` built a server that serves the sign-in page.")
