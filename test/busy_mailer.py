#!/usr/bin/env python3
"""Surveys a large spool while a mailer keeps renaming its messages, and delivers none."""
import ctypes
import itertools
import os
import struct
import subprocess
import time

MESSAGES = 50_000
FOLDERS = ["spool/new", "spool/deferred"]
IN_OPEN, IN_ISDIR = 0x20, 0x40000000


def watch_opens():
    libc = ctypes.CDLL(None)
    watcher = libc.inotify_init1(os.O_NONBLOCK)
    for folder in FOLDERS:
        assert libc.inotify_add_watch(watcher, folder.encode(), IN_OPEN) >= 0
    return watcher


def check_only_folders_were_opened(watcher):
    events = os.read(watcher, 1 << 20)
    while events:
        _, mask, _, size = struct.unpack_from("iIII", events)
        assert mask & IN_ISDIR, f"opened {events[16:16 + size]}"
        events = events[16 + size:]


for folder in FOLDERS:
    os.makedirs(folder)
paths = [f"{FOLDERS[number % 2]}/order-{number}.eml" for number in range(MESSAGES)]
for path in paths:
    open(path, "w").close()

watcher = watch_opens()
command = [os.environ["PROGRAM"], "-n", "4", "-i", "100ms", "spool"]
survey = subprocess.Popen(command, stdout=subprocess.PIPE, text=True)
for turn in itertools.count():
    if survey.poll() is not None:
        break
    number = turn % MESSAGES
    other_folder = FOLDERS[paths[number].startswith(FOLDERS[0])]
    renamed = f"{other_folder}/unrelated-{turn}"
    os.rename(paths[number], renamed)
    paths[number] = renamed
    time.sleep(0.0005)

report = survey.stdout.read()
print(report)
assert survey.returncode == 0
rows = [line.replace(",", "").split()[-4:] for line in report.split("\n\n")[1].splitlines()[2:]]
assert len(rows) == 3
for arrived, departed, _, waiting in rows:
    assert (int(arrived), int(departed), int(waiting)) == (0, 0, MESSAGES)
assert sum(int(row[2]) for row in rows) > 0
assert report.startswith("Not draining") and "will be empty" not in report
assert "--names-per-folder" not in report
assert "were followed to an unrelated name" in report
check_only_folders_were_opened(watcher)
