"""Starts the built program."""
import os
import resource
import subprocess


def ask(source, *options, cpu_seconds=None):
    """Gives it the loop on standard input. It's killed if it takes more than `cpu_seconds`."""

    def limit():
        resource.setrlimit(resource.RLIMIT_CPU, (cpu_seconds, cpu_seconds))

    return subprocess.run(
        [os.environ["PROGRAM"], *options],
        input=source,
        capture_output=True,
        text=True,
        preexec_fn=limit if cpu_seconds else None,
    )


def report_of(source, cpu_seconds=None):
    """The usual report, for a loop that has to get one."""
    answer = ask(source, cpu_seconds=cpu_seconds)
    assert answer.returncode == 0, f"it ended with {answer.returncode} for:\n{source}\n{answer.stderr}"
    return answer.stdout
