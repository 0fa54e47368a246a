"""How the scripts in this folder write a law, and run the built program on it."""
import os
import subprocess
import tempfile


def act(body, after_body=""):
    return f"<akomaNtoso><act><body>{body}</body>{after_body}</act></akomaNtoso>"


def run(law, *arguments, from_file=False, timeout=None):
    """Returns what the program prints. It gets the law on standard input, or in a temporary file."""
    with tempfile.NamedTemporaryFile(suffix=".xml", buffering=0) as file:
        if from_file:
            file.write(law.encode())

        return subprocess.run(
            [os.environ["PROGRAM"], file.name if from_file else "-", *map(str, arguments)],
            input=None if from_file else law.encode(),
            stdout=subprocess.PIPE,
            check=True,
            timeout=timeout,
        ).stdout.decode()


def on_one_line(text):
    return " ".join(text.split())
