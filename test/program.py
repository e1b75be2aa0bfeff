"""Starts the built program, $PROGRAM, for the scripts."""
import os
import subprocess


def command_line(arguments):
    return [os.environ["PROGRAM"], *map(str, arguments)]


def run(*arguments, script=None, timeout=120):
    """Returns what a command prints, and raises an exception if it fails."""
    command = command_line(arguments)
    return subprocess.check_output(command, input=script, text=True, timeout=timeout)


def start(*arguments):
    """Returns a process that runs in the background, and whose standard output is dropped."""
    return subprocess.Popen(command_line(arguments), stdout=subprocess.DEVNULL)
