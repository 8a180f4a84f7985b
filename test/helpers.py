# What the Python scripts in this folder share.
import json
import os
import subprocess
import tempfile
from fractions import Fraction
from pathlib import Path


def sample_scheme():
    return json.loads((Path(__file__).parent.parent / "examples" / "scheme.json").read_text())


def certified(day):
    return {"on": day, "certified": True}


def nearest_rupee(amount):
    return (amount + Fraction(1, 2)) // 1


def run(command, scheme, family, *options, timeout=None):
    """Runs the built program on new files, and returns its JSON with the amounts exact."""
    with tempfile.TemporaryDirectory(dir=".") as folder:
        scheme_file, family_file = Path(folder, "scheme.json"), Path(folder, "family.json")
        scheme_file.write_text(json.dumps(scheme))
        family_file.write_text(json.dumps(family))
        arguments = [os.environ["PROGRAM"], command, scheme_file, family_file, "--json", *options]
        return json.loads(subprocess.check_output(arguments, timeout=timeout), parse_float=Fraction)
