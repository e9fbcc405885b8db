"""How the scripts here run the built program, $PROGRAM."""
import os
import subprocess

PROGRAM = os.environ["PROGRAM"]


def attempt(*arguments, lines=(), within=None):
    """Returns the exit code, the output and the errors. It fails after `within` seconds."""
    done = subprocess.run(
        [PROGRAM, *arguments], input="".join(lines), capture_output=True, text=True, timeout=within
    )
    return done.returncode, done.stdout, done.stderr


def run(*arguments, lines=(), within=None):
    """Returns the output of a command that has to succeed."""
    exit_code, output, errors = attempt(*arguments, lines=lines, within=within)
    assert exit_code == 0, (arguments, exit_code, errors)
    return output


def start(*arguments):
    return subprocess.Popen([PROGRAM, *arguments], stdout=subprocess.PIPE, text=True)


def trades(verb, stakes):
    return [f"{verb}\t{owner}\t{company}\n" for owner, company in stakes]
