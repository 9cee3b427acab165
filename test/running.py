"""How the scripts here run the built program."""
import os
import subprocess
from subprocess import PIPE

PROGRAM = os.environ["PROGRAM"]

# A command that's passed over never ends, so this only has to allow for a slow machine.
TIME_LIMIT = 30

# Stet's runtime prints this when a linked manifest is replaced, but only in a development build,
# which `stet test --scripts` uses unless it's given --thorough.
DEVELOPMENT_HINT = (
    "A saved file had other names (hard links), which still have the old contents. (said once an hour)\n"
)


def start(*arguments, program=PROGRAM):
    return subprocess.Popen([program, *arguments], text=True, stdin=PIPE, stdout=PIPE, stderr=PIPE)


def finish_with_messages(process, text=""):
    """Ends a command's input. It has to succeed, and this returns its standard output and error."""
    output, messages = process.communicate(text, timeout=TIME_LIMIT)
    assert process.returncode == 0, (process.args, messages)
    return output, messages.replace(DEVELOPMENT_HINT, "")


def finish(process, text=""):
    """Returns the output of a command that has to succeed, and print nothing on standard error."""
    output, messages = finish_with_messages(process, text)
    assert messages == "", (process.args, messages)
    return output


def run(*arguments, text=""):
    return finish(start(*arguments), text)
