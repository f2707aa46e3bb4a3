"""Builds and runs README.md's examples."""
import pathlib
import re
import subprocess
import unittest


class Readme(unittest.TestCase):
    def test_each_example_prints_what_it_says(self):
        readme = pathlib.Path("README.md").read_text(encoding="utf-8")
        examples = re.findall(r"It prints `(.*?)`.*?```c\n(.*?)```", readme, re.DOTALL)
        self.assertEqual(len(examples), readme.count("```c\n"))
        for expected, source in examples:
            build = "cc -iquote dist/c -iquote hosts/c -x c - -x none dist/c/libniqqud.a -pthread -o dist/example"
            subprocess.run(build.split(), input=source.encode(), check=True)
            self.assertEqual(subprocess.check_output("dist/example", timeout=120).decode(), expected + "\n")
