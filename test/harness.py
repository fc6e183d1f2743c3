"""Runs sweeps of the built program for the scripts here. With no #! line, this isn't a test."""
import os
import subprocess
import time
from dataclasses import dataclass

FIRST_MINUTE = ["--start=1970-01-01T00:00:00Z", "--end=1970-01-01T00:01:00Z"]
FIRST_YEAR = ["--start=1970-01-01T00:00:00Z", "--end=1971-01-01T00:00:00Z"]


@dataclass
class Sweep:
    code: int
    output: str
    log: list  # its lines, sorted
    seconds: float

    @property
    def summaries(self):
        """The first line of each section of run's report."""
        return [section.partition("\n")[0] for section in self.output.split("\n\n")[1:]]


def write_calculator(script):
    """Writes the calculator that later sweeps use. Its first argument is --site=NAME."""
    with open("calculator", "w") as file:
        file.write(script)
    os.chmod("calculator", 0o755)


def sweep(command, sites, span, *options, elements="/dev/null"):
    """Runs `run` or `check` on sites that have these names."""
    with open("sites.csv", "w") as file:
        file.write("name,latitude,longitude,min_elevation\n")
        file.writelines(f"{site},0,0,0\n" for site in sites)
    arguments = [command, "sites.csv", elements, "--calculator=./calculator", *span, *options]
    began = time.monotonic()
    done = subprocess.run([os.environ["PROGRAM"], *arguments], capture_output=True, text=True)
    seconds = time.monotonic() - began
    return Sweep(done.returncode, done.stdout, sorted(done.stderr.splitlines()), seconds)


def unknown(sites):
    """Returns the summaries that these sites have if they're unknown."""
    return [f"Site {site}: unknown for the whole span" for site in sites]


def warnings(sites, problem):
    """Returns the log of a sweep in which these sites are unknown because of this problem."""
    lines = [f'warn: site marked unknown site="{site}" calculator="{problem}"' for site in sites]
    return sorted(lines)
