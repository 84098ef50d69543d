"""What the Python scripts share, to start the built program and watch it. It isn't a script."""
import contextlib
import glob
import os
import pathlib
import resource
import signal
import subprocess
import tempfile
import time

# OEIS A000162.
PUBLISHED = [1, 1, 2, 8, 29, 166, 1023, 6922, 48311, 346543, 2522522, 18598427, 138462649]

LIST = pathlib.Path("shapes.txt")
OLDER = "an older list\n"


def run_checks(names):
    """Calls each of a script's functions named check_..., in an empty folder of its own."""
    top = os.getcwd()
    for name, check in list(names.items()):
        if name.startswith("check_"):
            os.chdir(tempfile.mkdtemp(prefix=name, dir=top))
            check()


def lines(counts):
    return "".join(f"{i + 1} {count}\n" for i, count in enumerate(counts))


def start(arguments, temporary="missing", limits=None, inherited=()):
    """Starts the program, with these resource limits and these descriptors open."""
    def prepare():
        # A shell's background job ignores SIGINT, and nohup SIGHUP. The program would inherit that.
        for kind in [signal.SIGINT, signal.SIGHUP]:
            signal.signal(kind, signal.SIG_DFL)
        for kind, limit in (limits or {}).items():
            resource.setrlimit(kind, (limit, limit))

    return subprocess.Popen(
        [os.environ["PROGRAM"], *arguments.split()], env={**os.environ, "TMPDIR": temporary},
        preexec_fn=prepare, pass_fds=inherited,
        stdout=subprocess.PIPE, stderr=subprocess.PIPE, text=True)


def wait_for_counts(run, cubes):
    """Reads the run's first counts, which have to be the published ones."""
    assert "".join(run.stdout.readline() for _ in range(cubes)) == lines(PUBLISHED[:cubes])


def outcome(run):
    """Returns the exit code, and what hasn't been read of the counts and the messages."""
    counts, message = run.stdout.read(), run.stderr.read()
    return run.wait(), counts, message


def pause(run):
    run.send_signal(signal.SIGSTOP)
    os.waitpid(run.pid, os.WUNTRACED)


def resume(run):
    run.send_signal(signal.SIGCONT)


def start_counting(options):
    """Returns a run that has printed the count for nine cubes, and has a long way to go."""
    run = start(f"13 --threads 2 --spill . {options}")
    wait_for_counts(run, 9)
    return run


def counting_ends_early(run):
    """Checks that its further counts are right and nothing is left."""
    code, rest, message = outcome(run)
    last = 9 + rest.count("\n")
    assert last < 13 and lines(PUBLISHED[:9]) + rest == lines(PUBLISHED[:last]), rest
    assert os.listdir(".") == [], os.listdir(".")
    return code, message


def drafts():
    return glob.glob("polycubes-*.partial")


def start_listing(cubes=12):
    """Returns a run that has begun to replace an older list. The new one is 1.3 GB for 12 cubes."""
    LIST.write_text(OLDER)
    run = start(f"{cubes} --threads 2 --spill . --list {LIST}")
    while not any(os.path.getsize(draft) for draft in drafts()):
        assert run.poll() is None
        time.sleep(0.001)
    return run


def listing_ends_early(run, cubes=12):
    """Checks that the counts stop before that size, and only the older list is left."""
    code, counts, message = outcome(run)
    assert counts == lines(PUBLISHED[:cubes - 1]), counts
    assert os.listdir(".") == [LIST.name] and LIST.read_text() == OLDER
    return code, message


def listed(arguments, count):
    """Returns a run's list, sorted, whose lines have to be as many as its last count and differ."""
    code, counts, message = outcome(start(f"{arguments} --spill . --list {LIST}"))
    assert (code, message, int(counts.split()[-1])) == (0, "", count)
    shapes = sorted(LIST.read_text().splitlines(keepends=True))
    assert len(shapes) == len(set(shapes)) == count
    return shapes


@contextlib.contextmanager
def untouched_folder():
    """Making anything in the working folder would change its time, even if it was removed again."""
    os.utime(".", ns=(0, 0))
    yield
    assert os.listdir(".") == [] and os.stat(".").st_mtime_ns == 0
