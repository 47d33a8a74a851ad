#!/usr/bin/env python3
"""Runs each example in README.md that's followed by its output. It runs in an empty folder."""
import os
import pathlib
import re
import shutil
import subprocess

PROJECT = pathlib.Path(__file__).resolve().parent.parent


def output_of(command, folder="."):
    return subprocess.run(command, shell=True, cwd=folder, text=True, stdout=subprocess.PIPE).stdout


def run_program(source):
    output_of("stet new user tool empty")
    subprocess.run(["stet", "add", PROJECT, "depot/duties"], cwd="user", check=True)
    shutil.copy("demo/brunswick.json", "user/src")
    pathlib.Path("user/src/main.stet").write_text(source)
    return output_of("stet run", "user")


def check_output(output, shown):
    """A line of three dots stands for any lines."""
    pattern = "(?:.*\\n)*".join(re.escape(part) for part in shown.split("...\n"))
    assert re.fullmatch(pattern, output), f"expected:\n{shown}but got:\n{output}"


def main():
    shutil.copytree(PROJECT / "demo", "demo")
    os.mkdir("tmp")
    os.symlink(os.environ["PROGRAM"], "tmp/main")

    readme = (PROJECT / "README.md").read_text()
    examples = re.findall(r"```(sh|stet)\n([^`]*)```\n\n```text\n([^`]*)```", readme)
    assert len(examples) == readme.count("```text") > 0
    for language, source, shown in examples:
        check_output(output_of(source) if language == "sh" else run_program(source), shown)


main()
