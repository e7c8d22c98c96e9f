#!/usr/bin/env python3
# Stops the watcher after its screen has stalled or gone. It has to keep checking, and exit with 0.
import fcntl, os, pty, select, signal, socket, struct, subprocess, tempfile, termios, time
from concurrent.futures import ThreadPoolExecutor
from pathlib import Path


def contacts(numbers):
    return "".join(
        f"<QSO_DATE:8>20270109<TIME_ON:4>1200<CALL:6>K{n:05}<BAND:3>20m<MODE:2>CW<EOR>\n"
        for n in numbers
    )


def wait_for(file, text):
    deadline = time.monotonic() + 30
    while not (file.exists() and text in file.read_text()):
        assert time.monotonic() < deadline, f"{file} never had: {text}"
        time.sleep(0.1)


# A screen is the end that a person would read, and the end that the watcher writes.
def terminal():
    reader, writer = pty.openpty()
    fcntl.ioctl(writer, termios.TIOCSWINSZ, struct.pack("4H", 50, 120, 0, 0))
    return reader, writer


def pipe():
    return os.pipe()


def local_socket():
    return [end.detach() for end in socket.socketpair()]


# Its packets and buffers are as small as a slow network's.
def connection():
    with socket.create_server(("127.0.0.1", 0)) as server:
        server.setsockopt(socket.IPPROTO_TCP, socket.TCP_MAXSEG, 1400)
        server.setsockopt(socket.SOL_SOCKET, socket.SO_RCVBUF, 16384)
        writer = socket.create_connection(server.getsockname())
        writer.setsockopt(socket.SOL_SOCKET, socket.SO_SNDBUF, 16384)
        return server.accept()[0].detach(), writer.detach()


def full_disk():
    return None, os.open("/dev/full", os.O_WRONLY)


# What becomes of a screen once it has stalled.
def stays_stalled(reader, totals):
    pass


def is_read_again(reader, totals):
    shown = b""
    while totals.encode() not in shown:
        assert select.select([reader], [], [], 30)[0], f"the screen never showed: {totals}"
        shown += os.read(reader, 65536)


def is_closed(reader, totals):
    os.close(reader)


def check(screen, fate, duplicates):
    folder = Path(tempfile.mkdtemp(prefix=f"{screen.__name__}-{fate.__name__}-", dir="."))
    report = folder / "bandwatch-report.txt"
    (folder / "run.adi").write_text(contacts(range(duplicates + 30)))
    (folder / "mult.adi").write_text(contacts(range(duplicates)))

    reader, writer = screen()
    command = [os.environ["PROGRAM"], ".", "run.adi", "mult.adi"]
    watcher = subprocess.Popen(command, cwd=folder, stdout=writer, stderr=subprocess.PIPE)
    try:
        wait_for(report, f" {duplicates:,} duplicates")
        for n in range(duplicates, duplicates + 30):
            with open(folder / "mult.adi", "a") as log:
                log.write(contacts([n]))
            time.sleep(1 / 3)

        totals = f" {duplicates + 30:,} duplicates"
        wait_for(report, totals)
        fate(reader, totals if screen is terminal else f"raised {duplicates + 30} ")

        watcher.send_signal(signal.SIGINT)
        _, complaint = watcher.communicate(timeout=20)
    finally:
        watcher.kill()

    assert (watcher.returncode, complaint) == (0, b""), (folder.name, watcher.returncode, complaint)
    assert report.read_text().startswith("Final report") and totals in report.read_text()
    assert "info: stopped" in (folder / "bandwatch.log").read_text()


# A script that's run in the background would otherwise pass on an ignored SIGINT.
signal.signal(signal.SIGINT, signal.default_int_handler)

# A terminal is filled by its drawings, and the others by a line for each duplicate.
screens = [(terminal, 60), (pipe, 3000), (local_socket, 3000), (connection, 3000)]
fates = [stays_stalled, is_read_again, is_closed]
cases = [(screen, fate, duplicates) for screen, duplicates in screens for fate in fates]
cases.append((full_disk, stays_stalled, 60))
with ThreadPoolExecutor(len(cases)) as pool:
    runs = [pool.submit(check, *case) for case in cases]
failures = [repr(run.exception()) for run in runs if run.exception()]
assert not failures, "\n".join(failures)
