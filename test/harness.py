"""What the Python scripts share, to start the built program and watch it. It isn't a script."""
import contextlib
import os
import resource
import signal
import subprocess
import tempfile

# OEIS A000162.
PUBLISHED = [1, 1, 2, 8, 29, 166, 1023, 6922, 48311, 346543, 2522522, 18598427, 138462649]


def run_checks(names):
    """Calls each of a script's functions named check_..., in an empty folder of its own."""
    top = os.getcwd()
    for name, check in list(names.items()):
        if name.startswith("check_"):
            os.chdir(tempfile.mkdtemp(prefix=name, dir=top))
            check()


def lines(counts):
    return "".join(f"{i + 1} {count}\n" for i, count in enumerate(counts))


def start(arguments, temporary="missing", limits=None, inherited=()):
    """Starts the program, with these resource limits and these descriptors open."""
    def prepare():
        # A shell's background job ignores SIGINT, and nohup SIGHUP. The program would inherit that.
        for kind in [signal.SIGINT, signal.SIGHUP]:
            signal.signal(kind, signal.SIG_DFL)
        for kind, limit in (limits or {}).items():
            resource.setrlimit(kind, (limit, limit))

    return subprocess.Popen(
        [os.environ["PROGRAM"], *arguments.split()], env={**os.environ, "TMPDIR": temporary},
        preexec_fn=prepare, pass_fds=inherited,
        stdout=subprocess.PIPE, stderr=subprocess.PIPE, text=True)


def wait_for_counts(run, cubes):
    """Reads the run's first counts, which have to be the published ones."""
    assert "".join(run.stdout.readline() for _ in range(cubes)) == lines(PUBLISHED[:cubes])


def outcome(run):
    """Returns the exit code, and what hasn't been read of the counts and the messages."""
    counts, message = run.stdout.read(), run.stderr.read()
    return run.wait(), counts, message


@contextlib.contextmanager
def untouched_folder():
    """Making anything in the working folder would change its time, even if it was removed again."""
    os.utime(".", ns=(0, 0))
    yield
    assert os.listdir(".") == [] and os.stat(".").st_mtime_ns == 0
