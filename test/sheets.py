# What the large tests share: running the built program, and reading the lists back from its SVG.
import collections
import os
import pathlib
import string
import subprocess
import xml.etree.ElementTree as xml


class Sheet:
    """The sheet for a table and a job. `errors` are the lines of standard error."""

    def __init__(self, table, job, saw=0, trim=0, exit_code=0):
        pathlib.Path("table").write_text(table)
        command = [os.environ["PROGRAM"], "--fittings", "table"]
        if saw:
            command += ["--saw", str(saw)]
        if trim:
            command += ["--trim", str(trim)]
        result = subprocess.run(command, input=job.encode(), capture_output=True, timeout=120)
        assert result.returncode == exit_code, result.stderr
        self.saw, self.trim = saw, trim
        self.errors = result.stderr.splitlines()
        self.words = [text.text for text in xml.fromstring(result.stdout).iter("{http://www.w3.org/2000/svg}text")]

    def _rows(self, title, columns, end):
        cells = self.words[self.words.index(title) + 1 + columns : end]
        return [cells[at : at + columns] for at in range(0, len(cells), columns)]

    def cut_list(self):
        # A note stands between this list and the next.
        return self._rows("Cut list (mm)", 13 if self.trim else 11, self.words.index("Picking list") - 1)

    def picking_list(self):
        return self._rows("Picking list", 3, self.words.index("Cutting plan (mm)"))

    def check_runs(self, lengths):
        """Each piece adds up to its Stated figure, and each run's pieces to its length."""
        totals = [0] * len(lengths)
        for name, _, _, stated, _, _, allow_a, _, _, allow_b, cut, *_ in self.cut_list():
            assert int(allow_a) + int(cut) + int(allow_b) == int(stated), name
            totals[int(name.rstrip(string.ascii_lowercase)) - 1] += int(stated)
        assert totals == lengths

    def check_cutting_plan(self, stock, pieces):
        """The plan yields just these (name, sawn) pieces, from the lengths that `stock` gives for each code.

        Returns how many lengths of each code it takes.
        """
        pulled, planned = collections.Counter(), []
        for pipe, code, length, name, sawn, remains in self._rows("Cutting plan (mm)", 6, None):
            if pipe:
                pulled[code] += 1
                left = stock[code]
                assert int(length) == left, name
            assert int(sawn) <= left, name
            left = max(left - int(sawn) - self.saw, 0)
            assert int(remains) == left, name
            planned.append((name, sawn))

        assert sorted(planned) == sorted(pieces)
        return pulled
