#!/usr/bin/env python3
# Changes a real folder while the built program, $PROGRAM, packs it. It starts in an empty folder.
import itertools, mmap, os, shutil, subprocess, threading, time
from pathlib import Path

SIZE = 5_000_000


def run(*args):
    return subprocess.run([os.environ["PROGRAM"], *args], capture_output=True, timeout=120)


def fresh(articles):
    shutil.rmtree("in", ignore_errors=True)
    for name, text in articles.items():
        Path("in", name).parent.mkdir(parents=True, exist_ok=True)
        Path("in", name).write_bytes(text)


def pack_during(step, was_real):
    """Packs while step(1), step(2)... run. An archive that's saved has to pass was_real()."""
    done = threading.Event()

    def change():
        for number in itertools.takewhile(lambda _: not done.is_set(), itertools.count(1)):
            step(number)
            time.sleep(0.001)

    changer = threading.Thread(target=change, daemon=True)
    changer.start()
    for _ in range(20):
        Path("all").write_bytes(b"the old archive")
        packed = run("pack", "in", "all")
        if packed.returncode == 0:
            assert was_real(), f"{step.__name__}: the folder was never as the archive has it"
        else:
            assert packed.returncode == 2, packed
            assert packed.stderr.endswith(b" changed while it was being packed\n"), packed
            assert Path("all").read_bytes() == b"the old archive"
    done.set()
    changer.join()

    # A file that's still open or mapped, but no longer written, hasn't changed.
    assert run("pack", "in", "all").returncode == 0 and was_real()


# Both writers put a number at the file's end, and then at its start.
def ends_agree():
    text = run("show", "all", "f").stdout
    return int(text[-10:]) - int(text[:10]) in (0, 1)


def grow_and_edit(number):
    os.pwrite(file, b"%010d" % number, SIZE + 10 * (number - 1))
    os.pwrite(file, b"%010d" % number, 0)


def edit_mapping(number):
    mapping[-10:] = b"%010d" % number
    mapping[:10] = b"%010d" % number


def move(number):
    os.rename(f"in/{(number - 1) % 20}/moving", f"in/{number % 20}/moving")


fresh({"f": b"0" * SIZE})
file = os.open("in/f", os.O_RDWR)
pack_during(grow_and_edit, ends_agree)

fresh({"f": b"0" * SIZE})
mapping = mmap.mmap(os.open("in/f", os.O_RDWR), SIZE)
pack_during(edit_mapping, ends_agree)

fresh({"0/moving": b"here", **{f"{at % 20}/{at}": b"still" for at in range(10_000)}})
pack_during(move, lambda: run("list", "all").stdout.count(b"moving") == 1)
