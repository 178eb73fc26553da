#!/usr/bin/env python3
"""Surveys a large spool while a mailer keeps moving its messages to sent and failed folders."""
import os
import re
import subprocess
import time

MESSAGES = 50_000
FINISHED = ["spool/sent", "failed"]

for folder in FINISHED:
    os.makedirs(folder)
for number in range(MESSAGES):
    open(f"spool/order-{number}.eml", "w").close()

command = [os.environ["PROGRAM"], "-n", "4", "-i", "100ms", "spool"]
command += ["--sent", "spool/sent", "--failed", "failed"]
with open("report", "w") as report_file, open("answers", "w") as answers_file:
    surveys = [
        subprocess.Popen(command, stdout=report_file),
        subprocess.Popen(command + ["--find", "order"], stdout=answers_file),
    ]

for number in range(MESSAGES):
    if all(survey.poll() is not None for survey in surveys):
        break
    os.rename(f"spool/order-{number}.eml", f"{FINISHED[number % 2]}/order-{number}.eml.retry1")
    time.sleep(0.0005)

assert [survey.wait() for survey in surveys] == [0, 0]
report = open("report").read().replace(",", "")
print(report)
sent, failed = map(int, re.search(r"Departed: (\d+) sent (\d+) failed 0 untraced", report).groups())
assert sent > 0 and failed > 0
assert f"({sent + failed} seen)" in re.search(r"Departures: .*", report).group()
assert "Never seen waiting: 0 sent 0 failed." in report
assert "unrelated name" not in report
assert f"Failed during the survey: {failed}." in report

answers = open("answers").read().splitlines()
assert len(answers) == MESSAGES
for line in answers:
    folder, number, state = re.match(r"(.*)/order-(\d+)\S*: (\w+)", line).groups()
    finished = (FINISHED[int(number) % 2], ["sent", "failed"][int(number) % 2])
    assert (folder, state) in [("spool", "waiting"), finished], line
