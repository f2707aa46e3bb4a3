"""Builds and runs README.md's examples."""
import pathlib
import re
import subprocess
import unittest

README = pathlib.Path("README.md").read_text(encoding="utf-8")


class Readme(unittest.TestCase):
    def test_the_first_example_prints_what_it_shows(self):
        command, shown = re.search(r"```console\n\$ (.*?)\n(.*?)```", README, re.DOTALL).groups()
        self.assertEqual(subprocess.check_output(command, shell=True, timeout=120).decode(), shown)

    def test_each_example_in_c_prints_what_it_says(self):
        examples = re.findall(r"It prints `(.*?)`.*?```c\n(.*?)```", README, re.DOTALL)
        self.assertEqual(len(examples), README.count("```c\n"))
        for expected, source in examples:
            build = "cc -iquote dist/c -iquote hosts/c -x c - -x none dist/c/libniqqud.a -pthread -o dist/example"
            subprocess.run(build.split(), input=source.encode(), check=True)
            self.assertEqual(subprocess.check_output("dist/example", timeout=120).decode(), expected + "\n")
