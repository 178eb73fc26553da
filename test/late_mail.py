#!/usr/bin/env python3
"""Surveys a large spool whose late mail is only retried, while a mailer delivers the fresh mail."""
import os
import subprocess
import time

LATE, FRESH = 25_000, 25_000

os.makedirs("spool")
two_hours_ago = time.time() - 7200
for number in range(LATE):
    open(f"spool/late-{number}.eml", "w").close()
    os.utime(f"spool/late-{number}.eml", (two_hours_ago, two_hours_ago))
for number in range(FRESH):
    open(f"spool/fresh-{number}.eml", "w").close()

command = [os.environ["PROGRAM"], "-n", "4", "-i", "100ms", "--older-than", "1h", "spool"]
with open("report", "w") as report_file, open("answers", "w") as answers_file:
    surveys = [
        subprocess.Popen(command, stdout=report_file),
        subprocess.Popen(command + ["--find", ".eml"], stdout=answers_file),
    ]

for number in range(FRESH):
    if all(survey.poll() is not None for survey in surveys):
        break
    os.remove(f"spool/fresh-{number}.eml")
    os.rename(f"spool/late-{number}.eml", f"spool/late-{number}.eml.retry1")
    time.sleep(0.0005)

assert [survey.wait() for survey in surveys] == [0, 0]
report = open("report").read()
print(report)
assert report.startswith(
    f"Only mail at least 1h 0m old is counted.\nNot draining: the queue went from {LATE:,} to {LATE:,}"
)
assert "Departures:  0.0 a minute (0 seen)" in report

answers = open("answers").read().splitlines()
assert len(answers) == LATE
assert all(line.startswith("spool/late-") and ": waiting, 2h " in line for line in answers)
